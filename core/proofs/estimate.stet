// Why the tightest edge always contends: the widths and heights are exact, and the floats that are
// made from them are within the tolerance.

part of estimate

spec fn vector(offset: i32) -> Vector { Vector { x: x_of(offset), y: y_of(offset) } }

spec fn is_offset(offset: i32, point: Point, origin: Point) -> Bool {
  is_short(offset)
    and vector(offset) == Vector { x: Int(point.x) - origin.x, y: Int(point.y) - origin.y }
}

spec fn is_step(edge: i32, start: i32, end: i32) -> Bool {
  is_edge(edge)
    and vector(edge) == Vector { x: Int(x_of(end)) - x_of(start), y: Int(y_of(end)) - y_of(start) }
}

spec fn are_edges(corners: [Point], edges: [i32]) -> Bool {
  corners.size > 0
    and 2 * (corners.size + lanes) <= edges.size
    and (every edge in edges { is_edge(edge) })
    and every at in 0..2 * corners.size { vector(edges[at]) == edge_at(corners, at) }
}

// The corner that an offset is for. Those after the second lap are for the first one.
spec fn corner_for(corners: [Point], at: Int) -> Point {
  opaque

  require corners.size > 0, at >= 0
  claim corners.has(result)

  if at < 2 * corners.size { corner_at(corners, at) } else { corners[0] }
}

spec fn is_laid_out(corners: [Point], offsets: [i32], edges: [i32]) -> Bool {
  are_edges(corners, edges)
    and offsets.size == edges.size
    and every at in 0..offsets.size { is_offset(offsets[at], corner_for(corners, at), corners[0]) }
}

// An offset that has wrapped can't pass the test for a short one.
proof fn spread_shows_reach(spread: i32, corner: Point, origin: Point) {
  require packed.can_anchor(origin)

  spec (x, y) = (corner.x -% origin.x, corner.y -% origin.y)
  claim if u32.wrap(spread | ((x +% reach) | (y +% reach))) < 2 * reach {
    u32.wrap(spread) < 2 * reach and is_offset(packed.pack(x, y), corner, origin)
  }
}

proof fn in_two_laps(corners: [Point], at: Int) {
  require corners.size > 0, 0 <= at <= 2 * corners.size

  spec size = corners.size
  claim corner_at(corners, at)
    == corners[if at < size { at } else if at < 2 * size { at - size } else { 0 }]
}

proof fn laps_repeat(
  corners: [Point],
  offsets: [i32],
  edges: [i32],
  first_offsets: [i32],
  first_edges: [i32],
) {
  spec size = corners.size

  require size >= 2, 2 * (size + lanes) <= offsets.size
  require edges.size == offsets.size,
    first_offsets.size == offsets.size,
    first_edges.size == offsets.size
  require every at in 0..size { is_offset(first_offsets[at], corners[at], corners[0]) }
  require every at in size..offsets.size { first_offsets[at] == 0 }
  require every at in 0..size {
    is_step(first_edges[at], first_offsets[at], first_offsets[at + 1])
  }

  require every edge in first_edges { is_edge(edge) }
  require every at in 0..offsets.size {
    from = if size <= at < 2 * size { at - size } else { at }
    offsets[at] == first_offsets[from] and edges[at] == first_edges[from]
  }

  claim is_laid_out(corners, offsets, edges)
}

spec fn Markers.are_not_past(self, corners: [Point], at: Int) -> Bool {
  is_not_past(corners, at, 1, @ahead)
    and is_not_past(corners, at, 2, @opposite)
    and is_not_past(corners, at, 3, @behind)
}

spec fn Markers.are_in_place(self, corners: [Point], at: Int) -> Bool {
  is_in_place(corners, at, 1, @ahead)
    and is_in_place(corners, at, 2, @opposite)
    and is_in_place(corners, at, 3, @behind)
}

proof fn markers_stay_behind(markers: Markers, corners: [Point], at: Int, later: Int) {
  require has_edges(corners), 0 <= at <= later, markers.are_not_past(corners, at)
  claim markers.are_not_past(corners, later)

  headings.stays_behind(corners, at, 1, markers.ahead, later, 1)
  headings.stays_behind(corners, at, 2, markers.opposite, later, 2)
  headings.stays_behind(corners, at, 3, markers.behind, later, 3)
}

proof fn marker_is_in_order(corners: [Point], at: Int, last: Int, side: Int, from: Int, to: Int) {
  require has_edges(corners), 0 <= at <= last, 1 <= side <= 3
  require is_not_past(corners, at, side, from), is_in_place(corners, last, side, to)
  claim from <= to <= last + corners.size

  headings.touches(corners, last, side, to)
  if to < from { headings.stays_ahead(corners, last, side, to, at, from - 1) }
}

proof fn markers_are_in_order(from: Markers, to: Markers, corners: [Point], at: Int, last: Int) {
  require has_edges(corners),
    0 <= at <= last,
    from.are_not_past(corners, at),
    to.are_in_place(corners, last)

  spec lap = last + corners.size
  claim from.ahead <= to.ahead <= lap
    and from.opposite <= to.opposite <= lap
    and from.behind <= to.behind <= lap

  marker_is_in_order(corners, at, last, 1, from.ahead, to.ahead)
  marker_is_in_order(corners, at, last, 2, from.opposite, to.opposite)
  marker_is_in_order(corners, at, last, 3, from.behind, to.behind)
}

// A marker's way to one side of the rectangle on an edge.
spec data Climb { corners: List<Point>, at: Int, side: Int }

spec fn Climb.is_along(self, edges: [i32]) -> Bool {
  has_edges(@corners)
    and are_edges(@corners, edges)
    and 0 <= @at < @corners.size
    and 1 <= @side <= 3
}

spec fn Climb.gain(self, edges: [i32], marker: Int) -> Int {
  require @corners.size > 0, @at >= 0, 0 <= marker < edges.size

  facing(@corners, @at, @side).dot(vector(edges[marker]))
}

proof fn climbs_a_row(climb: Climb, edges: [i32], from: Int, count: Int) {
  require climb.is_along(edges),
    can_climb(climb.corners, climb.at, climb.side, from),
    0 <= count <= lanes,
    from < 2 * climb.corners.size
  require every k in 0..count { climb.gain(edges, from + k) > 0 }
  decreases count
  claim can_climb(climb.corners, climb.at, climb.side, from + count)
    and from + count < 2 * climb.corners.size
  claim if climb.gain(edges, from + count) <= 0 {
    is_in_place(climb.corners, climb.at, climb.side, from + count)
  } else {
    can_climb(climb.corners, climb.at, climb.side, from + count + 1)
  }

  if count > 0 { climbs_a_row(climb, edges, from, count - 1) }
  headings.climbs(climb.corners, climb.at, climb.side, from + count)
}

// Two of these can be added in 32 bits.
spec fn is_product(number: Int) -> Bool { number.abs() < 1 << 30 }

proof fn product_is_small(edge: i32, offset: i32) {
  require is_edge(edge), is_short(offset)
  claim is_product(exact_dot(edge, offset))
}

// Whether it's as far as some offset gets in a direction, and none from `first` to `end` is
// farther.
spec fn is_farthest(best: Int, direction: i32, offsets: [i32], first: Int, end: Int) -> Bool {
  opaque

  if end == first { return best == i32.min_value() }
  0 <= first < end <= offsets.size
    and (every at in first..end { exact_dot(direction, offsets[at]) <= best })
    and any offset in offsets { exact_dot(direction, offset) == best }
}

proof fn tries_one_more(best: Int, direction: i32, offsets: [i32], first: Int, end: Int) {
  require is_farthest(best, direction, offsets, first, end),
    0 <= first <= end < offsets.size,
    is_edge(direction),
    is_short(offsets[end])
  claim is_farthest(
    max(best, exact_dot(direction, offsets[end])),
    direction,
    offsets,
    first,
    end + 1,
  )
}

proof fn tries_fewer(
  best: Int,
  direction: i32,
  offsets: [i32],
  first: Int,
  end: Int,
  earlier: Int,
) {
  require is_farthest(best, direction, offsets, first, end), first < earlier <= end
  claim is_farthest(best, direction, offsets, first, earlier)
}

proof fn dot_is_level(direction: i32, offset: i32, point: Point, origin: Point) {
  require is_offset(offset, point, origin)
  claim exact_dot(direction, offset)
    == vector(direction).level(point) - vector(direction).level(origin)
}

// The corner that touches a side is among those that were tried.
proof fn finds_reach(
  corners: [Point],
  offsets: [i32],
  edges: [i32],
  at: Int,
  last: Int,
  side: Int,
  direction: i32,
  markers: (Int, Int),
  best: Int,
) {
  spec (from, to) = (markers.0, markers.1)

  require has_edges(corners),
    is_laid_out(corners, offsets, edges),
    0 <= at <= last < corners.size,
    1 <= side <= 3

  spec way = facing(corners, at, side)

  require vector(direction) == way, is_farthest(best, direction, offsets, from, to + 1)
  require is_not_past(corners, at, side, from), is_in_place(corners, last, side, to)

  claim best == measure.reach(corners, way) - way.level(corners[0])

  marker_is_in_order(corners, at, last, side, from, to)
  headings.stays_ahead(corners, last, side, to, at, to)
  headings.touches_between(corners, at, side, from, to)
  prove every k in 0..offsets.size {
    exact_dot(direction, offsets[k]) == way.level(corner_for(corners, k)) - way.level(corners[0])
  }

  unfold is_farthest(best, direction, offsets, from, to + 1)
  prove best <= measure.reach(corners, way) - way.level(corners[0])
}

proof fn finds_spans(corners: [Point], offsets: [i32], edges: [i32], at: Int, normal: i32) {
  require has_edges(corners), is_laid_out(corners, offsets, edges), 0 <= at < corners.size

  spec (edge, origin) = (edge_at(corners, at), corners[0])

  require vector(normal) == edge.left()

  claim span(corners, edge)
    == measure.reach(corners, edge)
      - edge.level(origin)
      + measure.reach(corners, edge.back())
      - edge.back().level(origin)
  claim span(corners, edge.left())
    == measure.reach(corners, edge.left())
      - edge.left().level(origin)
      - exact_dot(normal, offsets[at])
  claim edge.norm() == exact_dot(edges[at], edges[at])

  hull.about_edge(corners, at)
  measure.levels_are_opposite(edge)
  measure.levels_are_opposite(edge.left())
  unfold corner_for(corners, at)
  dot_is_level(normal, offsets[at], corner_at(corners, at), origin)
  unfold span(corners, edge)
  unfold span(corners, edge.left())
}

spec fn narrowed(number: Int) -> i32 {
  if 0 <= number <= i32.max_value() { i32(number) } else { 0 }
}

spec fn estimate_of(corners: [Point], at: Int) -> F32 {
  require corners.size > 0, at >= 0

  edge = edge_at(corners, at)
  rough_area(
    narrowed(span(corners, edge)),
    narrowed(span(corners, edge.left())),
    narrowed(edge.norm()),
  )
}

spec fn is_an_estimate(area: F32, corners: [Point]) -> Bool {
  identical(area, F32.infinity())
    or any at in 0..corners.size { identical(area, estimate_of(corners, at)) }
}

proof fn span_is_narrow(corners: [Point], offsets: [i32], edges: [i32], way: Vector) {
  require is_laid_out(corners, offsets, edges), way.x.abs() < 2 * reach, way.y.abs() < 2 * reach
  claim span(corners, way) <= i32.max_value()

  (front, back) = (measure.peak_at(corners, way), measure.peak_at(corners, way.back()))
  in_two_laps(corners, front)
  in_two_laps(corners, back)
  unfold corner_for(corners, back)
  (across, up) = (Int(corners[front].x) - corners[back].x, Int(corners[front].y) - corners[back].y)
  prove across.abs() < 2 * reach and up.abs() < 2 * reach
  prove span(corners, way) == way.x * across + way.y * up

  // The prover can do without this here, but not in an importer's program.
  products_are_narrow(way, across, up)
}

proof fn products_are_narrow(way: Vector, across: Int, up: Int) {
  require way.x.abs() < 2 * reach, across.abs() < 2 * reach
  require way.y.abs() < 2 * reach, up.abs() < 2 * reach
  claim way.x * across < 1 << 30
  claim way.y * up < 1 << 30
}

proof fn edge_is_narrow(corners: [Point], offsets: [i32], edges: [i32], at: Int) {
  require has_edges(corners), is_laid_out(corners, offsets, edges), 0 <= at < corners.size

  spec edge = edge_at(corners, at)
  claim span(corners, edge) <= i32.max_value() and span(corners, edge.left()) <= i32.max_value()
  claim 0 < edge.norm() <= i32.max_value()

  prove is_edge(edges[at]) and vector(edges[at]) == edge
  span_is_narrow(corners, offsets, edges, edge)
  span_is_narrow(corners, offsets, edges, edge.left())
}

proof fn tightest_is_near_least(
  corners: [Point],
  offsets: [i32],
  edges: [i32],
  at: Int,
  limit: F32,
) {
  require has_edges(corners), is_laid_out(corners, offsets, edges), 0 <= at < corners.size
  require hull.beats_every_edge(corners, edge_at(corners, at)), is_an_estimate(limit, corners)
  claim estimate_of(corners, at) <= limit * tolerance

  edge = edge_at(corners, at)
  edge_is_narrow(corners, offsets, edges, at)
  own = (i32(span(corners, edge)), i32(span(corners, edge.left())), i32(edge.norm()))
  rounding.is_finite(own.0, own.1, own.2)
  prove every other in 0..corners.size {
    estimate_of(corners, at) <= estimate_of(corners, other) * tolerance
  } by {
    rival = edge_at(corners, other)
    edge_is_narrow(corners, offsets, edges, other)
    unfold measure.scaled_area(corners, edge)
    unfold measure.scaled_area(corners, rival)
    rounding.keeps_order(
      own.0,
      own.1,
      own.2,
      i32(span(corners, rival)),
      i32(span(corners, rival.left())),
      i32(rival.norm()),
    )
  }
}
