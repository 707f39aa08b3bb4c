#!/bin/sh
# Most laptops and desktops run another version of the vector code than a server does.
set -eu

if [ "$(uname -m)" != x86_64 ]; then
  echo "only x86-64 has a version for AVX-512" > "$SKIP_FILE"
  exit 0
fi

exec test/optimized.sh --no-avx512
