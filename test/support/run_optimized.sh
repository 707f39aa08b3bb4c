#!/bin/sh
# Builds some programs as users would, and runs each. The first argument is a pattern for their files,
# or several with spaces between them. Any others are options for the build.
set -eu

patterns=$1
shift

folder=$(mktemp -d)
trap 'rm -rf "$folder"' EXIT
for program in $patterns; do
  echo "$program"
  stet build "$program" "$@" -o "$folder/program"
  "$folder/program"
done
