// Why cropping along corners that were rounded outward cuts off nothing that the frame holds.

import ../point { Point }
import ./rules { Frame, encloses, is_in_box }

// Seen from the point, each corner is in its own quarter of the plane.
pub proof fn crop_holds(frame: Frame, corners: [Point], steps: Int, point: Point) {
  require frame.x > 0, frame.rounds_to(corners, steps), frame.holds(point)
  claim encloses(corners, point) and is_in_box(corners, point)

  (x, y) = (frame.x, frame.y)

  // Each corner is outside both of its sides, and the point is inside them.
  is_outside(frame, 0, corners[0], steps, point)
  is_outside(frame, 1, corners[1], steps, point)
  is_outside(frame, 2, corners[2], steps, point)
  is_outside(frame, 3, corners[3], steps, point)

  passes_on_the_right(-x, -y, point, corners[0], corners[1])
  passes_on_the_right(y, -x, point, corners[1], corners[2])
  passes_on_the_right(x, y, point, corners[2], corners[3])
  passes_on_the_right(-y, x, point, corners[3], corners[0])
  lies_that_way(-x, -y, point, corners[0])
  lies_that_way(y, -x, point, corners[1])
  lies_that_way(x, y, point, corners[2])
  lies_that_way(-y, x, point, corners[3])
}

// The quarter runs from the direction (x, y) to the left of that.
spec fn is_in_quarter(x: Int, y: Int, from: Point, to: Point) -> Bool {
  opaque

  (right, up) = (Int(to.x) - from.x, Int(to.y) - from.y)
  x * right + y * up >= 0 and x * up - y * right >= 0
}

proof fn is_outside(frame: Frame, at: Int, to: Point, steps: Int, point: Point) {
  spec corner = rules.corner_of(frame, at)

  require corner.rounds_to(rules.pixel(to), steps), frame.holds(point)

  claim is_in_quarter(corner.x, corner.y, point, to)
}

proof fn passes_on_the_right(x: Int, y: Int, point: Point, start: Point, end: Point) {
  require x != 0 or y != 0, is_in_quarter(x, y, point, start), is_in_quarter(-y, x, point, end)
  claim rules.turn(start, end, point) >= 0

  (a, b) = (Int(start.x) - point.x, Int(start.y) - point.y)
  (c, d) = (Int(end.x) - point.x, Int(end.y) - point.y)
  turns_left(x, y, a, b, c, d)
}

proof fn turns_left(x: Int, y: Int, a: Int, b: Int, c: Int, d: Int) {
  require x != 0 or y != 0
  require x * a + y * b >= 0, x * b - y * a >= 0, x * d - y * c >= 0, -x * c - y * d >= 0
  claim a * d - b * c >= 0
}

proof fn lies_that_way(x: Int, y: Int, from: Point, to: Point) {
  require x != 0 or y != 0, is_in_quarter(x, y, from, to)
  claim if x >= 0 and y <= 0 { to.x >= from.x }
  claim if x >= 0 and y >= 0 { to.y >= from.y }
  claim if x <= 0 and y >= 0 { to.x <= from.x }
  claim if x <= 0 and y <= 0 { to.y <= from.y }
}
