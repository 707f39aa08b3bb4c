#!/bin/sh
# Builds the package into a C library whose calls can be canceled, and runs one of this folder's
# hosts with it. The arguments are that host's name, and then its own.
set -eu

if ! command -v cc > /dev/null; then
  echo "canceling from C needs a C compiler" > "$SKIP_FILE"
  exit 0
fi

host=$1
shift

folder=$(mktemp -d)
trap 'rm -rf "$folder"' EXIT
stet build test/cancel/tool.stet --lib c --cancelable -o "$folder/tool"
cc -O2 -iquote "$folder/tool" "test/cancel/$host.c" "$folder/tool/tool_rt.c" \
  "$folder/tool/libtool.a" -pthread -lm -o "$folder/host"
"$folder/host" "$@"
