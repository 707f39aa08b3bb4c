// Finds the rectangle of least area around a hull, by rotating calipers.
//
// One side of that rectangle lies on an edge of the hull. So each edge is tried in turn, while
// three markers follow it around, at the corners that the other three sides touch.

import masks
import ./estimate
import ./packed { lanes }
import ./point { Point }
import ./rectangle { Direction, Rectangle }

// An exact area, which is `whole + remainder / divisor`.
type Area { whole: i128, remainder: i128, divisor: i128 }

// An estimate in floats is far nearer than this to its area.
const tolerance = 1.0 + 1e-12

// The corners are a hull's, counterclockwise.
pub fn tightest(corners: [Point]) -> Rectangle {
  require not corners.is_empty()

  if corners.size == 1 { return rectangle.around(corners, Direction { x: 1, y: 0 }) }

  var best: Rectangle? = none
  contenders = estimate.contenders(corners) else return rotate(corners)
  for row in 0..corners.size.ceil_div(lanes) {
    var left = u64(contenders[row])
    while left != 0 {
      at = row * lanes + masks.first_set_bit(left)
      best = better(rectangle.around(corners, lowest_terms(edge(corners, at))), best)
      left = masks.clear_first_set_bit(left)
    }
  }

  best else panic("some edge has the least estimate")
}

// Does tightest's job for a hull of any size.
fn rotate(corners: [Point]) -> Rectangle {
  require corners.size >= 2

  // The markers only ever move forward, so they count on into a second lap.
  var ahead: Size = 0, opposite: Size = 0, behind: Size = 0
  var best: Rectangle? = none, limit = F64.infinity()
  for at in 0..corners.size {
    side = edge(corners, at)
    while side.dot(edge(corners, ahead)) > 0 { ahead += 1 }
    opposite = max(opposite, ahead)
    while side.cross(edge(corners, opposite)) > 0 { opposite += 1 }
    behind = max(behind, opposite)
    while side.dot(edge(corners, behind)) < 0 { behind += 1 }

    (bottom, top) = (corners[at], corner(corners, opposite))
    (back, front) = (corner(corners, behind), corner(corners, ahead))
    area = roughly(side.dot(between(back, front))) * roughly(side.cross(between(bottom, top)))
      / roughly(side.dot(side))
    if area > limit { continue }

    limit = min(limit, area * tolerance)
    best = better(rectangle.around([bottom, front, top, back], side), best)
  }

  winner = best else panic("the first edge is under the limit")
  rectangle.around(corners, lowest_terms(winner.direction))
}

// Converting all 128 bits is slow, and seldom needed.
inline fn roughly(number: i128) -> F64 {
  if Int.of(number) is some(narrow) { F64(narrow) } else { F64(number) }
}

inline fn corner(corners: [Point], at: Size) -> Point {
  lapped = if at < corners.size { at } else { at - corners.size }
  corners[if lapped < corners.size { lapped } else { lapped % corners.size }]
}

inline fn edge(corners: [Point], at: Size) -> Direction {
  between(corner(corners, at), corner(corners, at + 1))
}

inline fn between(start: Point, end: Point) -> Direction {
  Direction { x: Int(end.x) - start.x, y: Int(end.y) - start.y }
}

fn better(candidate: Rectangle, best: Rectangle?) -> Rectangle {
  rival = best else return candidate
  if candidate.direction != rival.direction and beats(candidate, rival) { candidate } else { rival }
}

// Symmetric artwork has several tightest rectangles. The one that's nearest to level wins, and of
// two that are as near, the one that's tilted counterclockwise.
fn beats(a: Rectangle, b: Rectangle) -> Bool {
  (a_area, b_area) = (exact_area(a), exact_area(b))
  if a_area.is_less(b_area) { return true }
  if b_area.is_less(a_area) { return false }
  a_slope = i128(a.direction.y.abs()) * b.direction.x
  b_slope = i128(b.direction.y.abs()) * a.direction.x
  a_slope < b_slope or (a_slope == b_slope and a.direction.y > b.direction.y)
}

fn exact_area(candidate: Rectangle) -> Area {
  (along, across) = (candidate.along.size(), candidate.across.size())
  divisor = candidate.direction.dot(candidate.direction)
  whole = along.mul_div(across, divisor, :floor) else panic("no area is over 2^65")

  // The products can pass 128 bits, but their difference is less than the divisor.
  Area { whole, remainder: along *% across -% whole *% divisor, divisor }
}

fn Area.is_less(self, other: Area) -> Bool {
  if @whole != other.whole { return @whole < other.whole }
  scaled =
    @remainder.mul_div(other.divisor, @divisor, :floor) else panic("it's less than a divisor")
  scaled < other.remainder
}

fn lowest_terms(direction: Direction) -> Direction {
  factor = direction.x.gcd(direction.y)
  Direction { x: direction.x / factor, y: direction.y / factor }
}
