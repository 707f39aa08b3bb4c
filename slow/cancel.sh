#!/bin/sh
# Cancels every call on a circle of two million points too, which takes a few minutes.
set -eu

cd "$(dirname "$0")/.."
exec test/cancel.sh 2000000
