#!/bin/sh
# A .stet script gets a development build, which has no vector code. This runs the same comparisons,
# and some more, on the code that users get. Any arguments are options for the build.
set -eu

folder=$(mktemp -d)
trap 'rm -rf "$folder"' EXIT
for program in test/*.stet test/optimized/*.stet; do
  echo "$program"
  stet build "$program" "$@" -o "$folder/program"
  "$folder/program"
done
