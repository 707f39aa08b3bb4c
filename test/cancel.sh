#!/bin/sh
# Builds the package into a C library whose calls can be canceled, and checks that a canceled call
# leaves its host's array with the points that it had. Any arguments are more sizes of circle.
set -eu

if ! command -v cc > /dev/null; then
  echo "canceling from C needs a C compiler" > "$SKIP_FILE"
  exit 0
fi

folder=$(mktemp -d)
trap 'rm -rf "$folder"' EXIT
stet build test/cancel/tool.stet --lib c --cancelable -o "$folder/tool"
for host in anywhere button; do
  cc -O2 -iquote "$folder/tool" "test/cancel/$host.c" "$folder/tool/tool_rt.c" \
    "$folder/tool/libtool.a" -pthread -lm -o "$folder/$host"
done

"$folder/anywhere"
"$folder/button" 10000 20000 "$@"
