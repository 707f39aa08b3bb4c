// Runs millions of points through the built package, and compares the answers with a textbook
// monotone chain's.

import outline { Point, Rectangle }
import ../bench/inputs { Input }

const size = 2_000_000
const layers = 2

data Mismatch { input: Text, what: Text }

fn in_order(points: [Point]) -> List<Point> {
  var ordered = copy points
  ordered.sort_by_int(point => point.y)
  ordered.sort_by_int(point => point.x)
  ordered
}

fn turns_left(a: Point, b: Point, c: Point) -> Bool {
  (i128(b.x) - a.x) * (i128(c.y) - a.y) > (i128(b.y) - a.y) * (i128(c.x) - a.x)
}

// Half of the hull of points that are in order, without its last corner.
fn half_hull(points: [Point]) -> List<Point> {
  var corners = List<Point>()
  for point in points {
    while corners.size >= 2
        and not turns_left(corners[corners.size - 2], corners[corners.size - 1], point) {
      _ = corners.pop()
    }

    corners.push(point)
  }

  _ = corners.pop()
  corners
}

fn plain_hull(points: [Point]) -> List<Point> {
  ordered = in_order(points)
  half_hull(ordered) + half_hull(ordered.reversed())
}

fn crop_holds(frame: Rectangle, points: [Point]) -> Bool {
  corners = frame.whole_corners() else return frame.corners()
    .any(corner => max(corner.x.abs(), corner.y.abs()) > F64(i32.max_value() - 2))

  for at, corner in corners {
    if points.any(point => turns_left(corners[(at + 1) % 4], corner, point)) { return false }
  }

  true
}

fn check(input: Input) {
  original = input.points(size)
  var points = copy original
  peeled = outline.peel(edit points, layers)

  var at: Size = 0
  for _ in 0..layers {
    expected = plain_hull(points[at..])
    if not points[at..].starts_with(expected) {
      fail Mismatch { input: input.name, what: "a layer" }
    }

    at += expected.size
  }

  if at != peeled { fail Mismatch { input: input.name, what: "the count" } }

  frame = outline.tightest_rectangle(edit points) else panic("every input has points")
  if not original.all(point => frame.contains(point)) {
    fail Mismatch { input: input.name, what: "the rectangle" }
  }

  if not crop_holds(frame, original) { fail Mismatch { input: input.name, what: "the crop" } }

  if in_order(points) != in_order(original) {
    fail Mismatch { input: input.name, what: "the points" }
  }
}

fn main() {
  for input in Input.all { check(input) }
}
