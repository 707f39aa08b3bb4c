// Why the rectangle that's chosen is as tight as any edge's, and so as any at all.

part of calipers

spec fn beats_edge(best: Rectangle, corners: [Point], at: Int) -> Bool {
  corners.size > 0
    and at >= 0
    and is_as_tight(corners, best.direction.vector(), edge_at(corners, at))
}

// A rectangle's area, times its direction's norm.
spec fn product(candidate: Rectangle) -> Int {
  (candidate.along.high - candidate.along.low) * (candidate.across.high - candidate.across.low)
}

spec fn is_under(best: Rectangle, limit: Int) -> Bool {
  product(best) < limit * best.direction.vector().norm()
}

spec fn Area.numerator(self) -> Int { @whole * @divisor + @remainder }

proof fn a_point_has_no_area(corners: [Point], way: Vector) {
  require corners.size == 1, not way.is_zero()
  claim every tilt: Vector { tilt.is_zero() or is_as_tight(corners, way, tilt) }

  prove span(corners, way) == 0
}

proof fn beats_every_tilt(corners: [Point], best: Vector) {
  require has_edges(corners), beats_every_edge(corners, best)
  claim every tilt: Vector { tilt.is_zero() or is_as_tight(corners, best, tilt) } by {
    edges.edges_are_enough(corners, best, tilt)
  }
}

proof fn stays_as_tight(winner: Rectangle, loser: Rectangle, corners: [Point], way: Vector) {
  require is_as_tight(corners, winner.direction.vector(), loser.direction.vector())
  claim if is_as_tight(corners, loser.direction.vector(), way) {
    is_as_tight(corners, winner.direction.vector(), way)
  }
}

// The position of an edge that's as tight as any of the first few.
spec fn tightest_edge(corners: [Point], count: Int) -> Int {
  require 0 < count <= corners.size
  claim 0 <= result < count

  if count == 1 { return 0 }
  earlier = tightest_edge(corners, count - 1)
  if is_as_tight(corners, edge_at(corners, earlier), edge_at(corners, count - 1)) {
    earlier
  } else {
    count - 1
  }
}

proof fn about_tightest_edge(corners: [Point], count: Int) {
  require has_edges(corners), 0 < count <= corners.size
  decreases count

  spec best = edge_at(corners, tightest_edge(corners, count))
  claim every at in 0..count { is_as_tight(corners, best, edge_at(corners, at)) }

  edges.about_edge(corners, count - 1)
  if count == 1 { return }
  about_tightest_edge(corners, count - 1)
}

// A marker that's in place is a start for the next side's, and for its own on the next edge.
proof fn hands_on(corners: [Point], at: Int, side: Int, marker: Int, next: Int) {
  require has_edges(corners), at >= 0, 1 <= side <= 3, is_in_place(corners, at, side, marker)
  require is_not_past(corners, at, min(side + 1, 3), next)
  claim marker > at and is_not_past(corners, at + 1, side, marker)
  claim side == 3 or can_climb(corners, at, side + 1, max(marker, next))

  headings.stays_ahead(corners, at, side, marker, at, max(marker, next))
}

// Whether the points at the bottom, front, top and back touch the rectangle along a side.
spec fn are_touching(four: [Point], corners: [Point], way: Vector) -> Bool {
  four.size == 4
    and (every point in four { corners.has(point) })
    and way.right().level(four[0]) == reach(corners, way.right())
    and way.level(four[1]) == reach(corners, way)
    and way.left().level(four[2]) == reach(corners, way.left())
    and way.back().level(four[3]) == reach(corners, way.back())
}

proof fn markers_touch(corners: [Point], at: Int, ahead: Int, opposite: Int, behind: Int) {
  require has_edges(corners), 0 <= at < corners.size, ahead >= 0, opposite >= 0, behind >= 0
  require is_in_place(corners, at, 1, ahead),
    is_in_place(corners, at, 2, opposite),
    is_in_place(corners, at, 3, behind)

  spec way = edge_at(corners, at)
  spec (bottom, front) = (corners[at], corner_at(corners, ahead))
  spec (top, back) = (corner_at(corners, opposite), corner_at(corners, behind))
  claim not way.is_zero() and are_touching([bottom, front, top, back], corners, way)
  claim way.dot(between(back, front).vector()) * way.cross(between(bottom, top).vector())
    == scaled_area(corners, way)
  claim way.dot(way) == way.norm()

  edges.about_edge(corners, at)
  prove corner_at(corners, at) == bottom
  headings.touches(corners, at, 1, ahead)
  headings.touches(corners, at, 2, opposite)
  headings.touches(corners, at, 3, behind)
  prove way.dot(between(back, front).vector()) == way.level(front) + way.back().level(back)
  prove way.cross(between(bottom, top).vector())
    == way.left().level(top) + way.right().level(bottom)
}

proof fn loses_to(best: Rectangle, corners: [Point], way: Vector, limit: Int) {
  require best.fits(corners),
    is_under(best, limit),
    not way.is_zero(),
    scaled_area(corners, way) > limit * way.norm()
  claim is_as_tight(corners, best.direction.vector(), way)

  measure.fractions_in_order(
    product(best),
    best.direction.vector().norm(),
    limit,
    1,
    scaled_area(corners, way),
    way.norm(),
  )
}

proof fn fits_them_all(candidate: Rectangle, corners: [Point], four: [Point], side: Direction) {
  spec way = side.vector()

  require not way.is_zero(),
    are_touching(four, corners, way),
    candidate.fits(four),
    candidate.direction == side.nearest_to_level()

  claim candidate.fits(corners) and is_as_tight(corners, candidate.direction.vector(), way)

  rectangle.level_side_ties(corners, side)
}

proof fn area_is_in_range(along: Int, across: Int, way: Vector) {
  spec steps = way.x.abs() + way.y.abs()

  require 0 <= along <= steps * (1 << 32), 0 <= across <= steps * (1 << 32)

  claim 0 <= along * across <= way.norm() * (1 << 65)

  product_grows(along, across, steps * (1 << 32), steps * (1 << 32))
}

proof fn wrapping_cancels(a: i128, b: i128, c: i128, d: i128) {
  require 0 <= a * b - c * d <= i128.max_value()
  claim a *% b -% c *% d == a * b - c * d
}

proof fn divides_in_two(a: Int, b: Int, divisor: Int, quotient: Int, rest: Int, part: Int) {
  require a == quotient * divisor + rest, quotient >= 0, rest >= 0, b >= 0, divisor > 0
  require part * divisor <= b * rest < (part + 1) * divisor, a * b <= divisor * (1 << 65)
  claim 0 <= a * b - (quotient * b + part) * divisor < divisor
  claim 0 <= quotient * b and 0 <= part and quotient * b + part <= 1 << 65
}
