// Checks the answers and the time for peeling long lines. test/optimized.sh runs it.

import outline { Point }
import ../support/textbook { Mismatch }

// This many points take a tenth of a second or so, and would take minutes in quadratic time.
const size = 320_000
const time_limit = 2s

data TooSlow { input: Text, time: Duration }

fn at(x: Int, y: Int) -> Point { Point { x: i32(x), y: i32(y) } }

fn timed(input: Str, call: fn() -> Size) -> Size {
  start = Clock.monotonic()
  peeled = call()
  time = Clock.monotonic() - start
  if time > time_limit { fail TooSlow { input, time } }
  peeled
}

// Peels some layers by count, and then one by one. `all` is every layer that the points have.
fn check(input: Str, original: [Point], layers: Size, all: [List<Point>]) {
  expected = all.first_items(layers).flatten()
  var points = copy original
  peeled = timed(input, () => outline.peel(edit points, layers))
  if points[..peeled] != expected { fail Mismatch { input, what: "a layer" } }

  var shown = List<List<Point>>()
  points = copy original
  accepted = timed("{input}, one by one", () => outline.peel_while(edit points, layer => {
    shown.push(copy layer)
    shown.size <= layers
  }))

  if accepted != peeled
      or shown != all.first_items(layers + 1)
      or not points.starts_with(shown.flatten()) {
    fail Mismatch { input, what: "peel_while" }
  }
}

fn main() {
  row = List.filled_by(size, k => at(k, 0))
  var layers: List<List<Point>> = List.filled_by(size / 2, k => [at(k, 0), at(size - 1 - k, 0)])
  check("a long line", row, size, layers)

  with_speck = row + [at(5, 9)]
  layers[0].push(at(5, 9))
  for count in [3, size] { check("a line that's left over", with_speck, count, layers) }

  copies = List.filled(size, at(7, -3))
  check("equal points", copies, 300_000, List.filled(size, List.filled(1, at(7, -3))))
}
