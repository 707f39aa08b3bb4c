#!/bin/sh
# Adds the package to a new program, releases README.md's example, and runs it. That release proves
# many of the package's claims again, and a proof that only just passes here can be lost there.
#
# The program and its expected output both come from README.md, where a comment marks each.
set -eu

package=$(cd "$(dirname "$0")/.." && pwd)
folder=$(mktemp -d)
trap 'rm -rf "$folder"' EXIT

# Prints the code block that follows the marker with some name.
marked_block() {
  marker="<!-- slow/importer.sh: $1 -->"
  block=$(awk -v marker="$marker" '
    $0 == marker { is_found = 1 }
    is_found && /^```/ { fences++; next }
    fences == 1
  ' "$package/README.md")
  if [ -z "$block" ]; then
    echo "README.md needs a code block after $marker" >&2
    exit 1
  fi

  printf '%s\n' "$block"
}

marked_block program > "$folder/program"
marked_block output > "$folder/expected"

stet new "$folder/app" tool empty > /dev/null
cd "$folder/app"
stet add "$package" logo/outline
cp "$folder/program" src/main.stet
stet release

out/main > "$folder/printed"
diff "$folder/expected" "$folder/printed"
