// Finds the rectangle of least area around a hull, by rotating calipers.
//
// One side of that rectangle lies on an edge of the hull. So each edge is tried in turn, while
// three markers follow it around, at the corners that the other three sides touch.

part proofs/calipers

import masks
import ./estimate { Contenders }
import ./packed { lanes }
import ./point { Point }
import ./rectangle { Direction, Rectangle }
import ./proofs/edges { beats_every_edge, edge_at, has_edges }
import ./proofs/headings { can_climb, facing, is_in_place, is_not_past }
import ./proofs/measure { Vector, is_as_tight, reach, scaled_area, span }
import ./proofs/polygon { corner_at, is_polygon }

// An exact area, which is `whole + remainder / divisor`.
type Area { whole: Whole, remainder: i128, divisor: i128 } where 0 <= remainder < divisor

// No rectangle that fits points has a larger area than this.
type Whole = i128 where 0 <= it <= 1 << 65

const level = Direction { x: 1, y: 0 }

// The corners are a hull's, counterclockwise.
pub fn tightest(corners: [Point]) -> Rectangle {
  require not corners.is_empty()
  proved require is_polygon(corners)
  claim rectangle.is_best_fit(result, corners)

  if corners.size == 1 {
    proof a_point_has_no_area(corners, level.vector())
    return rectangle.around(corners, level)
  }

  best = if estimate.contenders(corners) is some(contending) {
    best_of(corners, contending)
  } else {
    none
  }

  found = best else rotate(corners)
  proof beats_every_tilt(corners, found.direction.vector())
  found
}

// Measures the edges that have a bit.
inline fn best_of(corners: [Point], contenders: Contenders) -> Rectangle? {
  proved require has_edges(corners) and estimate.has_the_tightest(contenders, corners)
  claim result is some(found)
    and found.fits(corners)
    and beats_every_edge(corners, found.direction.vector())

  spec goal = tightest_edge(corners, corners.size)
  proof about_tightest_edge(corners, corners.size)
  prove has_bit(contenders[goal / lanes], goal % lanes)

  var best: Rectangle? = none
  for row in 0..(corners.size + lanes - 1) / lanes {
    invariant best is none or (best is some(found) and found.fits(corners))
    invariant row <= goal / lanes or (best is some(found) and beats_edge(found, corners, goal))

    var left = u64(contenders[row])
    while left != 0 {
      invariant row < goal / lanes
        or (row == goal / lanes and has_bit(left, goal % lanes))
        or (best is some(found) and beats_edge(found, corners, goal))

      at = row * lanes + masks.first_set_bit(left)
      candidate = fit(corners, edge(corners, at))
      winner = if best is some(rival) {
        better(candidate, rival, proof_only(corners))
      } else {
        candidate
      }

      best = winner
      left = masks.clear_first_set_bit(left)
    }
  }

  best
}

// Does tightest's job for a hull of any size.
fn rotate(corners: [Point]) -> Rectangle {
  require corners.size >= 2
  proved require has_edges(corners)
  claim result.fits(corners) and beats_every_edge(corners, result.direction.vector())

  // The markers only ever move forward, so they count on into a second lap.
  var ahead: Size = 0, opposite: Size = 0, behind: Size = 0
  var best = rectangle.around(corners, level), limit = exact_area(best).whole
  for at in 0..corners.size {
    invariant best.fits(corners) and is_under(best, limit + 1)
    invariant every done in 0..at { beats_edge(best, corners, done) }

    side = edge(corners, at)
    ahead = climb(corners, ahead, side, proof_only(at), proof_only(1))
    proof hands_on(corners, at, 1, ahead, opposite)
    opposite =
      climb(corners, max(opposite, ahead), side.turned_left(), proof_only(at), proof_only(2))
    proof hands_on(corners, at, 2, opposite, behind)
    behind = climb(
      corners,
      max(behind, opposite),
      side.turned_left().turned_left(),
      proof_only(at),
      proof_only(3),
    )
    proof hands_on(corners, at, 3, behind, behind)

    (bottom, top) = (corners[at], corner(corners, opposite))
    (back, front) = (corner(corners, behind), corner(corners, ahead))
    proof markers_touch(corners, at, ahead, opposite, behind)
    if is_over(
      side.dot(between(back, front)),
      side.cross(between(bottom, top)),
      side.dot(side),
      limit,
    ) {
      proof loses_to(best, corners, side.vector(), limit + 1)
      continue
    }

    candidate = rectangle.around([bottom, front, top, back], side)
    proof fits_them_all(candidate, corners, [bottom, front, top, back], side)
    best = better(candidate, best, proof_only(corners))
    limit = exact_area(best).whole
    proof stays_as_tight(best, candidate, corners, side.vector())
  }

  fit(corners, best.direction)
}

// Moves a marker on for as long as that takes it farther in a direction.
inline fn climb(
  corners: [Point],
  from: Size,
  way: Direction,
  at: ProofOnly<Int>,
  side: ProofOnly<Int>,
) -> Size {
  proved require has_edges(corners) and 0 <= at < corners.size and 1 <= side <= 3
  proved require can_climb(corners, at, side, from) and way.vector() == facing(corners, at, side)
  claim is_in_place(corners, at, side, result)

  proof headings.climbs(corners, at, side, from)
  for marker in from..2 * corners.size {
    invariant can_climb(corners, at, side, marker) and marker < 2 * corners.size

    proof headings.climbs(corners, at, side, marker)
    if way.dot(edge(corners, marker)) <= 0 { return marker }
  }

  never
}

// Whether `width * height / norm` is surely over `limit + 1`. Only the few edges that are over 2^30
// long are too large to tell.
inline fn is_over(width: i128, height: i128, norm: i128, limit: Whole) -> Bool {
  claim if result { width * height > (limit + 1) * norm }

  Int.of(width) is some(narrow_width)
    and Int.of(height) is some(narrow_height)
    and 0 <= norm < 1 << 61
    and i128(narrow_width) * narrow_height > (limit + 1) * Int(norm)
}

inline fn corner(corners: [Point], at: Size) -> Point {
  require not corners.is_empty()
  claim result == corner_at(corners, at)

  lapped = if at < corners.size { at } else { at - corners.size }
  corners[if lapped < corners.size { lapped } else { lapped % corners.size }]
}

inline fn edge(corners: [Point], at: Size) -> Direction {
  require not corners.is_empty()
  proved require at < 3 * corners.size + lanes
  claim result.vector() == edge_at(corners, at)

  between(corner(corners, at), corner(corners, at + 1))
}

inline fn between(start: Point, end: Point) -> Direction {
  Direction { x: Int(end.x) - start.x, y: Int(end.y) - start.y }
}

// The rectangle along a side, with its direction in lowest terms.
fn fit(corners: [Point], side: Direction) -> Rectangle {
  require not corners.is_empty(), side.x != 0 or side.y != 0
  claim result.fits(corners) and is_as_tight(corners, result.direction.vector(), side.vector())

  factor = side.x.gcd(side.y)
  lowest = Direction { x: side.x / factor, y: side.y / factor }
  proof {
    measure.parallels_tie(corners, lowest.vector(), side.vector())
    rectangle.level_side_ties(corners, lowest)
  }

  rectangle.around(corners, lowest)
}

fn better(candidate: Rectangle, rival: Rectangle, corners: ProofOnly<List<Point>>) -> Rectangle {
  proved require candidate.fits(corners) and rival.fits(corners)
  claim result == candidate or result == rival
  claim is_as_tight(corners, result.direction.vector(), candidate.direction.vector())
  claim is_as_tight(corners, result.direction.vector(), rival.direction.vector())

  proof rectangle.has_its_area(candidate, corners)
  if candidate.direction != rival.direction and beats(candidate, rival) { candidate } else { rival }
}

// Symmetric artwork has several tightest rectangles. The one that's nearest to level wins, and of
// two that are as near, the one that's tilted counterclockwise.
fn beats(a: Rectangle, b: Rectangle) -> Bool {
  spec a_scaled = product(a) * b.direction.vector().norm()
  spec b_scaled = product(b) * a.direction.vector().norm()
  claim if result { a_scaled <= b_scaled } else { b_scaled <= a_scaled }

  (a_area, b_area) = (exact_area(a), exact_area(b))
  if a_area.is_less(b_area) { return true }
  if b_area.is_less(a_area) { return false }
  a_slope = i128(a.direction.y.abs()) * b.direction.x
  b_slope = i128(b.direction.y.abs()) * a.direction.x
  a_slope < b_slope or (a_slope == b_slope and a.direction.y > b.direction.y)
}

fn exact_area(candidate: Rectangle) -> Area {
  claim result.numerator() == product(candidate)
    and result.divisor == candidate.direction.vector().norm()
  claim product(candidate) < (result.whole + 1) * result.divisor

  (along, across) = (candidate.along.size(), candidate.across.size())
  divisor = candidate.direction.dot(candidate.direction)
  proof area_is_in_range(along, across, candidate.direction.vector())
  (quotient, rest) = (along / divisor, along % divisor)
  part = across.mul_div(rest, divisor, :floor) else never
  proof divides_in_two(along, across, divisor, quotient, rest, part)
  whole = quotient * across + part

  // The products can pass 128 bits, but their difference is less than the divisor.
  prove 0 <= along * across - whole * divisor < divisor
  proof wrapping_cancels(along, across, whole, divisor)
  Area { whole, remainder: along *% across -% whole *% divisor, divisor }
}

fn Area.is_less(self, other: Area) -> Bool {
  claim result == (@numerator() * other.divisor < other.numerator() * @divisor)

  if @whole != other.whole { return @whole < other.whole }
  scaled = other.divisor.mul_div(@remainder, @divisor, :floor) else never
  scaled < other.remainder
}
