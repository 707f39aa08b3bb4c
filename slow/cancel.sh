#!/bin/sh
# Cancels every call on a circle of two million points, which takes a few minutes.
set -eu

cd "$(dirname "$0")/.."
exec test/cancel/run.sh button 2000000
