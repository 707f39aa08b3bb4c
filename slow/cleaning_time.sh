#!/bin/sh
# Checks that README.md's slowest time for cleaning covers the slow inputs that we know of. It takes
# a few minutes, and needs a quiet machine like the one that README.md names.
#
# The limit is the whole number of seconds that follows the marker below in README.md.
set -eu

cd "$(dirname "$0")/.."
marker='<!-- slow/cleaning_time.sh: limit -->'
seconds=$(sed -n "s|.*$marker\([0-9][0-9]*\) s.*|\1|p" README.md)
if [ -z "$seconds" ]; then
  echo "README.md needs a time such as '8 s' just after $marker" >&2
  exit 1
fi

folder=$(mktemp -d)
trap 'rm -rf "$folder"' EXIT
stet build bench/cleaning.stet -o "$folder/cleaning"
"$folder/cleaning" "$seconds"
