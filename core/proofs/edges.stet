// A hull's edges, and the theorem that rotating calipers rest on: no rectangle around a hull is
// smaller than the least of those that have a side on one of its edges.

import ../point { Point }
import ./chain
import ./measure { Vector, is_as_tight, peak, peak_at, reach, scaled_area, span }
import ./polygon { corner_at, is_polygon }
import ./rules { turn }

// The edge that leaves the corner at a position, which may be in a later lap.
pub spec fn edge_at(corners: [Point], at: Int) -> Vector {
  opaque

  require corners.size > 0, at >= 0

  (start, end) = (corner_at(corners, at), corner_at(corners, at + 1))
  Vector { x: Int(end.x) - start.x, y: Int(end.y) - start.y }
}

pub spec fn has_edges(corners: [Point]) -> Bool { corners.size >= 2 and is_polygon(corners) }

// Whether no edge has a smaller rectangle than this side has.
pub spec fn beats_every_edge(corners: [Point], side: Vector) -> Bool {
  every at in 0..corners.size { is_as_tight(corners, side, edge_at(corners, at)) }
}

proof fn next_position(at: Int, size: Int) {
  require at >= 0, size > 0
  claim (at + 1) % size == if at % size + 1 == size { 0 } else { at % size + 1 }
}

// An edge is the same in each lap, isn't empty, and has every corner on its left.
pub proof fn about_edge(corners: [Point], at: Int) {
  require has_edges(corners), at >= 0

  spec edge = edge_at(corners, at)
  spec start = corner_at(corners, at)
  spec end = corner_at(corners, at + 1)
  claim edge == edge_at(corners, at % corners.size) and edge == edge_at(corners, at + corners.size)
  claim edge == Vector { x: Int(end.x) - start.x, y: Int(end.y) - start.y } and not edge.is_zero()
  claim edge.right().level(start) == reach(corners, edge.right()) == edge.right().level(end)

  size = corners.size
  next_position(at, size)
  next_position(at % size, size)
  prove (at + size) % size == at % size
    and (at + size + 1) % size == (at + 1) % size
    and at % size % size == at % size
  prove every point: Point {
    turn(start, end, point) == edge.right().level(start) - edge.right().level(point)
  }
}

// Each edge turns left from the one before, unless there are just two, and it goes straight back.
pub proof fn about_turn(corners: [Point], at: Int) {
  require has_edges(corners), at >= 0
  claim if corners.size == 2 {
    edge_at(corners, at + 1) == edge_at(corners, at).back()
  } else {
    edge_at(corners, at).cross(edge_at(corners, at + 1)) > 0
  }

  size = corners.size
  about_edge(corners, at)
  about_edge(corners, at + 1)
  if size > 2 {
    next_position(at, size)
    next_position(at + 1, size)
    next_position(at % size, size)
    next_position(at % size + 1, size)
    prove at % size % size == at % size
    polygon.turns_left(corners, at % size)
    unfold turn(corner_at(corners, at), corner_at(corners, at + 1), corner_at(corners, at + 2))
  } else {
    prove (at + 2) % 2 == at % 2
  }
}

pub proof fn climb_is_dot(corners: [Point], at: Int, way: Vector) {
  require corners.size > 0, at >= 0
  claim way.level(corner_at(corners, at + 1)) - way.level(corner_at(corners, at))
    == way.dot(edge_at(corners, at))
}

// A corner that's as far in some direction as its neighbors is as far as any.
pub proof fn is_a_peak(corners: [Point], at: Int, way: Vector) {
  require has_edges(corners), at > 0
  require way.dot(edge_at(corners, at - 1)) >= 0, way.dot(edge_at(corners, at)) <= 0
  claim way.level(corner_at(corners, at)) == reach(corners, way)

  (arriving, leaving) = (edge_at(corners, at - 1), edge_at(corners, at))
  (corner, top) = (corner_at(corners, at), peak(corners, way))
  about_turn(corners, at - 1)
  if corners.size > 2 {
    about_edge(corners, at - 1)
    about_edge(corners, at)

    // The way is a positive sum of the two edges' normals, and no corner is beyond either edge.
    is_a_sum(arriving.right(), leaving.right(), way, corner, top)
    sum_is_not_negative(
      way.level(corner) - way.level(top),
      arriving.cross(leaving),
      -way.dot(leaving),
      arriving.right().level(corner) - arriving.right().level(top),
      way.dot(arriving),
      leaving.right().level(corner) - leaving.right().level(top),
    )
  }
}

// Any direction is a sum of two others, and so is what it measures.
proof fn is_a_sum(first: Vector, last: Vector, way: Vector, a: Point, b: Point) {
  claim first.cross(last) * (way.level(a) - way.level(b))
    == way.cross(last) * (first.level(a) - first.level(b))
      + first.cross(way) * (last.level(a) - last.level(b))
}

proof fn sum_is_not_negative(result: Int, scale: Int, a: Int, b: Int, c: Int, d: Int) {
  require scale * result == a * b + c * d, b >= 0, d >= 0
  require (scale > 0 and a >= 0 and c >= 0) or (scale < 0 and a <= 0 and c <= 0)
  claim result >= 0
}

// Whether the corner that touches one side of a tilt's rectangle also touches that side of
// another's.
spec fn shares_corner(corners: [Point], tilt: Vector, other: Vector, side: Int) -> Bool {
  other.turned(side).level(peak(corners, tilt.turned(side))) == reach(corners, other.turned(side))
}

// Positive if a is clockwise of b, or else counterclockwise.
spec fn gap(a: Vector, b: Vector, is_clockwise: Bool) -> Int {
  opaque

  if is_clockwise { a.cross(b) } else { b.cross(a) }
}

// The tilt at which one side of the rectangle comes to lie on an edge, turning one way from a tilt.
spec fn stop(corners: [Point], tilt: Vector, side: Int, is_clockwise: Bool) -> Vector {
  opaque

  require corners.size > 0

  at = peak_at(corners, tilt.turned(side))
  edge_at(corners, if is_clockwise { at + corners.size - 1 } else { at }).right().turned(4 - side)
}

proof fn about_stop(corners: [Point], best: Vector, tilt: Vector, side: Int, is_clockwise: Bool) {
  require has_edges(corners), beats_every_edge(corners, best), 0 <= side < 4
  require not tilt.is_zero(), not is_as_tight(corners, best, tilt)

  spec found = stop(corners, tilt, side, is_clockwise)
  claim is_as_tight(corners, best, found) and gap(found, tilt, is_clockwise) > 0
  claim shares_corner(corners, tilt, found, side)

  way = tilt.turned(side)
  top = peak_at(corners, way)
  at = if is_clockwise { top + corners.size - 1 } else { top }
  edge = edge_at(corners, at)
  unfold stop(corners, tilt, side, is_clockwise)
  about_edge(corners, at)

  measure.turning_keeps_area(corners, edge, 3)
  measure.turning_keeps_area(corners, edge.right(), 4 - side)
  prove is_as_tight(corners, best, found)

  climb_is_dot(corners, at, way)
  if found.cross(tilt) == 0 { measure.parallels_tie(corners, found, tilt) }
}

// A corner that touches a side at two tilts does so at those between them.
proof fn still_shares(
  corners: [Point],
  tilt: Vector,
  far: Vector,
  near: Vector,
  side: Int,
  is_clockwise: Bool,
) {
  require corners.size > 0, 0 <= side < 4, shares_corner(corners, tilt, far, side)
  require gap(far, tilt, is_clockwise) > 0,
    gap(near, tilt, is_clockwise) > 0,
    gap(far, near, is_clockwise) >= 0
  claim shares_corner(corners, tilt, near, side)

  (first, way, last) = (far.turned(side), near.turned(side), tilt.turned(side))
  (corner, top) = (peak(corners, last), peak(corners, way))

  sum_is_not_negative(
    way.level(corner) - way.level(top),
    first.cross(last),
    way.cross(last),
    first.level(corner) - first.level(top),
    first.cross(way),
    last.level(corner) - last.level(top),
  )
}

// The nearest stop of the sides from 0 to this one.
spec fn first_stop(corners: [Point], tilt: Vector, side: Int, is_clockwise: Bool) -> Vector {
  require corners.size > 0

  own = stop(corners, tilt, side, is_clockwise)
  if side <= 0 { return own }
  earlier = first_stop(corners, tilt, side - 1, is_clockwise)
  if gap(earlier, own, is_clockwise) >= 0 { own } else { earlier }
}

proof fn about_first_stop(
  corners: [Point],
  best: Vector,
  tilt: Vector,
  last: Int,
  is_clockwise: Bool,
) {
  require has_edges(corners), beats_every_edge(corners, best), 0 <= last < 4
  require not tilt.is_zero(), not is_as_tight(corners, best, tilt)
  decreases last

  spec found = first_stop(corners, tilt, last, is_clockwise)
  claim is_as_tight(corners, best, found) and gap(found, tilt, is_clockwise) > 0
  claim every side in 0..last + 1 { shares_corner(corners, tilt, found, side) }

  about_stop(corners, best, tilt, last, is_clockwise)
  if last == 0 { return }
  about_first_stop(corners, best, tilt, last - 1, is_clockwise)
  (earlier, own) =
    (first_stop(corners, tilt, last - 1, is_clockwise), stop(corners, tilt, last, is_clockwise))
  if gap(earlier, own, is_clockwise) >= 0 {
    prove every side in 0..last { shares_corner(corners, tilt, own, side) } by {
      still_shares(corners, tilt, earlier, own, side, is_clockwise)
    }
  } else {
    still_shares(corners, tilt, own, earlier, last, is_clockwise)
  }
}

// While the same corners touch, a rectangle's width is a sum of those at the two stops.
proof fn span_is_a_sum(corners: [Point], first: Vector, last: Vector, way: Vector) {
  spec front = peak(corners, way)
  spec back = peak(corners, way.back())

  require first.level(front) == reach(corners, first),
    first.back().level(back) == reach(corners, first.back())
  require last.level(front) == reach(corners, last),
    last.back().level(back) == reach(corners, last.back())

  claim first.cross(last) * span(corners, way)
    == way.cross(last) * span(corners, first) + first.cross(way) * span(corners, last)

  // The same two corners give the span in all three directions.
  prove span(corners, way) == way.level(front) - way.level(back)
  is_a_sum(first, last, way, front, back)
}

// The geometric mean of two numbers is at most their arithmetic one.
proof fn means_compare(a: Int, b: Int, root: Int) {
  require a >= 0, b >= 0, root * root <= a * b
  claim 2 * root <= a + b
}

// A rectangle's two spans, and its direction's norm.
spec data Sides { width: Int, height: Int, norm: Int }

spec fn Sides.is_at_least(self, area: Int, divisor: Int) -> Bool {
  @width >= 0 and @height >= 0 and @norm > 0 and area * @norm <= @width * @height * divisor
}

// Between two stops, the area is at least the least of theirs.
proof fn between_stops(
  first: Sides,
  last: Sides,
  middle: Sides,
  weights: (Int, Int, Int),
  dot: Int,
  area: Int,
  divisor: Int,
) {
  spec (early, late, scale) = (weights.0, weights.1, weights.2)

  require first.is_at_least(area, divisor), last.is_at_least(area, divisor), area >= 0, divisor > 0
  require early > 0,
    late > 0,
    dot * dot <= first.norm * last.norm,
    middle.width >= 0,
    middle.height >= 0
  require scale * middle.width == early * first.width + late * last.width
  require scale * middle.height == early * first.height + late * last.height
  require scale * scale * middle.norm
    == early * early * first.norm + late * late * last.norm + 2 * early * late * dot

  claim area * middle.norm <= middle.width * middle.height * divisor

  if scale == 0 { return }

  (one, other) = (first.width * last.height * divisor, last.width * first.height * divisor)
  (first_area, last_area) =
    (first.width * first.height * divisor, last.width * last.height * divisor)
  product_grows(area * first.norm, area * last.norm, first_area, last_area)
  means_compare(one, other, area * dot)

  multiply_both_sides(
    scale * scale * middle.norm,
    early * early * first.norm + late * late * last.norm + 2 * early * late * dot,
    area,
  )
  multiply_both_sides(
    scale * middle.width,
    early * first.width + late * last.width,
    scale * middle.height * divisor,
  )
  multiply_both_sides(
    scale * middle.height,
    early * first.height + late * last.height,
    (early * first.width + late * last.width) * divisor,
  )
}

spec fn sides_of(corners: [Point], tilt: Vector) -> Sides {
  Sides { width: span(corners, tilt), height: span(corners, tilt.left()), norm: tilt.norm() }
}

proof fn norm_is_a_sum(first: Vector, last: Vector, way: Vector) {
  spec (early, late, scale) = (way.cross(last), first.cross(way), first.cross(last))
  claim scale * scale * way.norm()
    == early * early * first.norm() + late * late * last.norm() + 2 * early * late * first.dot(last)
  claim first.dot(last) * first.dot(last) <= first.norm() * last.norm()

  prove first.dot(last) * first.dot(last) + scale * scale == first.norm() * last.norm()
}

// Freeman and Shapira's theorem. A tilt that was tighter would be between two stops that aren't.
pub proof fn edges_are_enough(corners: [Point], best: Vector, tilt: Vector) {
  require has_edges(corners), beats_every_edge(corners, best), not tilt.is_zero()
  claim is_as_tight(corners, best, tilt)

  if is_as_tight(corners, best, tilt) { return }
  about_first_stop(corners, best, tilt, 3, true)
  about_first_stop(corners, best, tilt, 3, false)
  (first, last) = (first_stop(corners, tilt, 3, true), first_stop(corners, tilt, 3, false))
  prove shares_corner(corners, tilt, first, 0) and shares_corner(corners, tilt, first, 2)
  span_is_a_sum(corners, first, last, tilt)
  prove shares_corner(corners, tilt, first, 1) and shares_corner(corners, tilt, first, 3)
  span_is_a_sum(corners, first.left(), last.left(), tilt.left())
  norm_is_a_sum(first, last, tilt)
  unfold scaled_area(corners, first)
  unfold scaled_area(corners, last)
  unfold scaled_area(corners, tilt)
  between_stops(
    sides_of(corners, first),
    sides_of(corners, last),
    sides_of(corners, tilt),
    (tilt.cross(last), first.cross(tilt), first.cross(last)),
    first.dot(last),
    scaled_area(corners, best),
    best.norm(),
  )
}
