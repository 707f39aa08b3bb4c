// Runs millions of points through the built package, and compares the answers with a textbook
// monotone chain's.

import outline { Point, Rectangle }
import ../bench/inputs { Input }
import ./support/textbook { Mismatch, in_order, take_layer, turns_left }

const size = 2_000_000
const layers = 2

fn crop_holds(frame: Rectangle, points: [Point]) -> Bool {
  corners = frame.whole_corners() else return frame.corners()
    .any(corner => max(corner.x.abs(), corner.y.abs()) > F64(i32.max_value() - 2))

  for at, corner in corners {
    if points.any(point => turns_left(corners[(at + 1) % 4], corner, point)) { return false }
  }

  true
}

fn check(input: Input) {
  original = input.points(size)
  var points = copy original
  peeled = outline.peel(edit points, layers)

  var at: Size = 0
  for _ in 0..layers {
    var rest = in_order(points[at..])
    expected = take_layer(edit rest)
    if not points[at..].starts_with(expected) {
      fail Mismatch { input: input.name, what: "a layer" }
    }

    at += expected.size
  }

  if at != peeled { fail Mismatch { input: input.name, what: "the count" } }

  frame = outline.tightest_rectangle(edit points) else panic("every input has points")
  if not original.all(point => frame.contains(point)) {
    fail Mismatch { input: input.name, what: "the rectangle" }
  }

  if not crop_holds(frame, original) { fail Mismatch { input: input.name, what: "the crop" } }

  if in_order(points) != in_order(original) {
    fail Mismatch { input: input.name, what: "the points" }
  }
}

fn main() {
  for input in Input.all { check(input) }
}
