// Finds the rectangle of least area around a hull, by rotating calipers.
//
// One side of that rectangle lies on an edge of the hull. So each edge is tried in turn, while
// three markers follow it around, at the corners that the other three sides touch.

import ./point { Point }
import ./rectangle { Direction, Rectangle }

// An exact area, which is `whole + remainder / divisor`.
type Area { whole: i128, remainder: i128, divisor: i128 }

// The corners are a hull's, counterclockwise.
pub fn tightest(corners: [Point]) -> Rectangle {
  require not corners.is_empty()

  if corners.size == 1 { return rectangle.around(corners, Direction { x: 1, y: 0 }) }

  // The markers only ever move forward, so they count on into a second lap.
  var ahead: Size = 0, opposite: Size = 0, behind: Size = 0
  var best: (Rectangle, Area)? = none
  for at in 0..corners.size {
    side = edge(corners, at)
    while side.dot(edge(corners, ahead)) > 0 { ahead += 1 }
    opposite = max(opposite, ahead)
    while side.cross(edge(corners, opposite)) > 0 { opposite += 1 }
    behind = max(behind, opposite)
    while side.dot(edge(corners, behind)) < 0 { behind += 1 }

    touched = [
      corners[at],
      corner(corners, ahead),
      corner(corners, opposite),
      corner(corners, behind),
    ]
    candidate = rectangle.around(touched, side)
    area = exact_area(candidate)
    if best is some((rival, rival_area)) and not beats(candidate, area, rival, rival_area) {
      continue
    }

    best = (candidate, area)
  }

  (winner, _) = best else panic("a hull of two or more corners has an edge")
  rectangle.around(corners, lowest_terms(winner.direction))
}

inline fn corner(corners: [Point], at: Size) -> Point {
  corners[if at < corners.size { at } else { at % corners.size }]
}

inline fn edge(corners: [Point], at: Size) -> Direction {
  (start, end) = (corner(corners, at), corner(corners, at + 1))
  Direction { x: Int(end.x) - start.x, y: Int(end.y) - start.y }
}

// Symmetric artwork has several tightest rectangles. The one that's nearest to level wins, and of
// two that are as near, the one that's tilted counterclockwise.
fn beats(a: Rectangle, a_area: Area, b: Rectangle, b_area: Area) -> Bool {
  if a_area.is_less(b_area) { return true }
  if b_area.is_less(a_area) { return false }
  a_slope = i128(a.direction.y.abs()) * b.direction.x
  b_slope = i128(b.direction.y.abs()) * a.direction.x
  a_slope < b_slope or (a_slope == b_slope and a.direction.y > b.direction.y)
}

fn exact_area(candidate: Rectangle) -> Area {
  (along, across) = (candidate.along.size(), candidate.across.size())
  divisor = candidate.direction.dot(candidate.direction)
  whole = along.mul_div(across, divisor, :floor) else panic("no area is over 2^65")

  // The products can pass 128 bits, but their difference is less than the divisor.
  Area { whole, remainder: along *% across -% whole *% divisor, divisor }
}

fn Area.is_less(self, other: Area) -> Bool {
  if @whole != other.whole { return @whole < other.whole }
  scaled =
    @remainder.mul_div(other.divisor, @divisor, :floor) else panic("it's less than a divisor")
  scaled < other.remainder
}

fn lowest_terms(direction: Direction) -> Direction {
  factor = direction.x.gcd(direction.y)
  Direction { x: direction.x / factor, y: direction.y / factor }
}
