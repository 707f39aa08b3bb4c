#!/bin/sh
# An importer's release proves the claims that its calls need, and how that search goes depends on
# the program. So this releases one program for each call, and one with all of them, as on a new
# machine: with no cache and no saved proofs. It takes several minutes.
set -eu

package=$(cd "$(dirname "$0")/.." && pwd)
folder=$(mktemp -d)
trap 'rm -rf "$folder"' EXIT

stet new "$folder/app" tool empty > /dev/null
cd "$folder/app"
stet add "$package" logo/outline
stet prove deps --fresh

release() {
  cat > src/main.stet << END
import logo/outline { Point }

pub data TooLarge {}

fn main() {
  var points = List.filled_by(10_000, at => Point { x: i32(at % 100), y: i32(at / 100) })
$(printf '  %s\n' "$@")
}
END
  rm -rf proofs
  stet release --fresh
  out/main
}

clean='_ = outline.clean(edit points, 1, 9, [Point { x: 0, y: 0 }])'
hull='_ = outline.hull(edit points)'
peel='_ = outline.peel(edit points, 3)'
rectangle='_ = outline.tightest_rectangle(edit points).map(frame => frame.corners(1.0))'
crop='_ = outline.tightest_rectangle(edit points).map(frame => frame.whole_corners(1.5) is none)'
pure_closure='_ = outline.peel_while(edit points, layer => layer.size < 9)'
closure_with_effects='var shown = List<List<Point>>()
  _ = outline.peel_while(edit points, layer => {
    if layer.size > 1000 { fail TooLarge {} }
    Console.print("{layer.size} corners")
    shown.push(copy layer)
    shown.size < 3
  })'

for call in "$clean" "$hull" "$peel" "$rectangle" "$crop" "$closure_with_effects"; do
  release "$call"
done
release "$clean" "$hull" "$peel" "$rectangle" "$crop" "$pure_closure" "$closure_with_effects"
