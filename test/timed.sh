#!/bin/sh
# Checks how long peeling takes, in the code that users get. Any arguments are options for the build.
set -eu

folder=$(mktemp -d)
trap 'rm -rf "$folder"' EXIT
for program in test/timed/*.stet; do
  echo "$program"
  stet build "$program" "$@" -o "$folder/program"
  "$folder/program"
done
