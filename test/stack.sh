#!/bin/sh
# A .stet script would get a development build, whose frames are larger. README.md's limits on the
# stack are for the optimized one.
set -eu

if [ ! -r /proc/self/smaps ]; then
  echo "measuring the stack needs Linux" > "$SKIP_FILE"
  exit 0
fi

folder=$(mktemp -d)
trap 'rm -rf "$folder"' EXIT
stet build bench/stack.stet -o "$folder/stack"
"$folder/stack"
