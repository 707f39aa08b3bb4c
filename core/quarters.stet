// Why cropping along corners that were rounded outward cuts off nothing that the frame holds.

import ./point { Point }
import ./rules { Frame, encloses, is_in_box }

// Seen from the point, each corner is in its own quarter of the plane.
pub proof fn crop_holds(frame: Frame, corners: [Point], steps: Int, point: Point) {
  require frame.x > 0, frame.rounds_to(corners, steps), frame.holds(point)
  claim encloses(corners, point) and is_in_box(corners, point)

  (x, y) = (frame.x, frame.y)
  prove is_in_quarter(-x, -y, point, corners[0]) by {
    is_outside(frame, 0, corners[0], steps, point)
  }

  prove is_in_quarter(y, -x, point, corners[1]) by {
    is_outside(frame, 1, corners[1], steps, point)
  }

  prove is_in_quarter(x, y, point, corners[2]) by { is_outside(frame, 2, corners[2], steps, point) }
  prove is_in_quarter(-y, x, point, corners[3]) by {
    is_outside(frame, 3, corners[3], steps, point)
  }

  passes_on_the_right(-x, -y, point, corners[0], corners[1])
  passes_on_the_right(y, -x, point, corners[1], corners[2])
  passes_on_the_right(x, y, point, corners[2], corners[3])
  passes_on_the_right(-y, x, point, corners[3], corners[0])
  lies_that_way(-x, -y, point, corners[0])
  lies_that_way(y, -x, point, corners[1])
  lies_that_way(x, y, point, corners[2])
  lies_that_way(-y, x, point, corners[3])
}

// The quarter runs from the direction (x, y) to the left of that.
spec fn is_in_quarter(x: Int, y: Int, from: Point, to: Point) -> Bool {
  opaque

  (right, up) = (Int(to.x) - from.x, Int(to.y) - from.y)
  x * right + y * up >= 0 and x * up - y * right >= 0
}

proof fn is_outside(frame: Frame, at: Int, to: Point, steps: Int, point: Point) {
  spec corner = rules.corner_of(frame, at)

  require corner.rounds_to(rules.pixel(to), steps), frame.holds(point)

  claim is_in_quarter(corner.x, corner.y, point, to)

  prove corner.past_first(rules.pixel(to)) >= 0 and corner.past_second(rules.pixel(to)) >= 0
  prove corner.past_first(rules.pixel(point)) <= 0 and corner.past_second(rules.pixel(point)) <= 0
}

proof fn passes_on_the_right(x: Int, y: Int, point: Point, start: Point, end: Point) {
  require x != 0 or y != 0, is_in_quarter(x, y, point, start), is_in_quarter(-y, x, point, end)
  claim rules.turn(start, end, point) >= 0

  (a, b) = (Int(start.x) - point.x, Int(start.y) - point.y)
  (c, d) = (Int(end.x) - point.x, Int(end.y) - point.y)
  prove rules.turn(start, end, point) == a * d - b * c by { unfold rules.turn(start, end, point) }
  turns_left(x, y, a, b, c, d)
}

proof fn turns_left(x: Int, y: Int, a: Int, b: Int, c: Int, d: Int) {
  require x != 0 or y != 0
  require x * a + y * b >= 0, x * b - y * a >= 0, x * d - y * c >= 0, -x * c - y * d >= 0
  claim a * d - b * c >= 0

  mul_nonnegative(x * a + y * b, x * d - y * c)
  mul_nonnegative(x * b - y * a, -x * c - y * d)
  prove (a * d - b * c) * (x * x + y * y) >= 0
  prove x * x + y * y > 0
}

proof fn lies_that_way(x: Int, y: Int, from: Point, to: Point) {
  require x != 0 or y != 0, is_in_quarter(x, y, from, to)
  claim if x >= 0 and y <= 0 { to.x >= from.x }
  claim if x >= 0 and y >= 0 { to.y >= from.y }
  claim if x <= 0 and y >= 0 { to.x <= from.x }
  claim if x <= 0 and y <= 0 { to.y <= from.y }

  (right, up) = (Int(to.x) - from.x, Int(to.y) - from.y)
  (along, across, norm) = (x * right + y * up, x * up - y * right, x * x + y * y)
  prove along >= 0 and across >= 0 and norm > 0
  prove right * norm == along * x - across * y and up * norm == along * y + across * x
}
