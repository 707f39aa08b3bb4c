#!/bin/sh
# Wraps the package in a library for Python, and peels and cleans from a thread that has the usual
# 8 MiB of stack. Such a library keeps as much again in reserve as its deepest call takes.
set -eu

if ! python3 -c 'import sys; sys.exit(sys.version_info < (3, 11))' 2> /dev/null; then
  echo "calling from another language needs Python 3.11" >&2
  exit 1
fi

package=$(cd "$(dirname "$0")/.." && pwd)
folder=$(mktemp -d)
trap 'rm -rf "$folder"' EXIT

cd "$folder"
stet new badge package empty > /dev/null
cd badge
stet add "$package" logo/outline
cat > badge.stet << 'END'
import logo/outline { Point }

export fn peel(xs: [i32], ys: [i32], layers: u8) -> Int {
  var points = List.filled_by(xs.size, at => Point { x: xs[at], y: ys[at] })
  outline.peel(edit points, layers)
}

export fn peel_by_hulls(xs: [i32], ys: [i32], layers: u8) -> Int {
  var points = List.filled_by(xs.size, at => Point { x: xs[at], y: ys[at] }), peeled = 0
  for _ in 0..layers { peeled += outline.hull(edit points[peeled..]) }
  peeled
}

export fn count_dust(xs: [i32], ys: [i32], gap: u32) -> Int {
  var points = List.filled_by(xs.size, at => Point { x: xs[at], y: ys[at] })
  outline.clean(edit points, gap, 9).specks
}
END
stet build --lib python badge.stet -o wheel
python3 -m zipfile -e wheel/*.whl unpacked

PYTHONPATH=unpacked python3 - << 'END'
import math, threading
from concurrent.futures import ThreadPoolExecutor
import stet_badge

threading.stack_size(8 << 20)
with ThreadPoolExecutor(1) as thread:
    # These reach each size of room that peeling takes.
    for size in [100, 10_000, 100_000, 200_000, 2_000_000]:
        xs = [round(1e6 * math.cos(math.tau * at / size)) for at in range(size)]
        ys = [round(1e6 * math.sin(math.tau * at / size)) for at in range(size)]
        peeled = thread.submit(stet_badge.peel, xs, ys, 5).result()
        assert peeled == thread.submit(stet_badge.peel_by_hulls, xs, ys, 5).result(), size
        assert thread.submit(stet_badge.count_dust, xs + [0], ys + [0], 70_000).result() == 1, size
END
