#!/bin/sh
# Checks that README.md's slowest time for cleaning covers the slow inputs that we know of. It takes
# a few minutes, and needs a quiet machine like the one that README.md names.
set -eu

cd "$(dirname "$0")/.."
seconds=$(sed -n 's/.*slowest five million[^.]* \([0-9][0-9]*\) s\..*/\1/p' README.md)

folder=$(mktemp -d)
trap 'rm -rf "$folder"' EXIT
stet build bench/cleaning.stet -o "$folder/cleaning"
"$folder/cleaning" "$seconds"
