#!/bin/sh
# Checks how long peeling takes in the vector code that most laptops and desktops run.
set -eu

cd "$(dirname "$0")/.."
exec test/timed.sh --no-avx512
