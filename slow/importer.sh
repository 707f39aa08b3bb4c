#!/bin/sh
# Adds the package to a new program, releases README.md's example, and runs it. That release proves
# many of the package's claims again, and a proof that only just passes here can be lost there.
set -eu

package=$(cd "$(dirname "$0")/.." && pwd)
folder=$(mktemp -d)
trap 'rm -rf "$folder"' EXIT

stet new "$folder/app" tool empty > /dev/null
cd "$folder/app"
stet add "$package" logo/outline
awk '/^```/ { fences++; next } fences == 1' "$package/README.md" > src/main.stet
stet release

out/main > "$folder/printed"
diff - "$folder/printed" << END
3 points of dust, 4 corners
100 by 50
36.9 degrees
-1, -4
84, 59
51, 104
-34, 41
END
