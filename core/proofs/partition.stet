// Why dividing finds the hull: an apex is a corner, and what's outside neither of its edges is
// within their triangle.

part of partition

spec fn Normal.is_of(self, edge: Edge) -> Bool {
  @x == Int(edge.end.y) - edge.start.y and @y == Int(edge.start.x) - edge.end.x
}

// Of the items before `end`, the first `size` are those outside the edge. None of the others has
// moved toward the front.
spec fn is_gathered<T: Located + Plain>(
  items: [T],
  original: [T],
  edge: Edge,
  size: Int,
  end: Int,
) -> Bool {
  0 <= size <= end <= items.size
    and items.size == original.size
    and (every at in 0..end {
      (turn(edge.start, edge.end, items[at].point()) < 0) == (at < size)
    })
    and (every at in end..items.size { identical(items[at], original[at]) })
    and every from in 0..end {
      turn(edge.start, edge.end, original[from].point()) < 0
        or any at in from..end { identical(items[at], original[from]) }
    }
}

proof fn gathers_run<T: Located + Plain>(
  items: [T],
  before: [T],
  original: [T],
  edge: Edge,
  kept: Int,
  size: Int,
  run: Int,
  outside: u64,
) {
  spec end = min(run + bitmask.run_size, items.size)

  require is_gathered(before, original, edge, kept, run),
    bitmask.is_divided(items, before, kept, size, end, run, outside)
  require every at in run..end {
    has_bit(outside, at - run) == (turn(edge.start, edge.end, before[at].point()) < 0)
  }

  claim is_gathered(items, original, edge, size, end)
}

// No point is farther outside the edge, and of those that are as far, it's the first by rank.
spec fn is_apex(apex: Point, edge: Edge, points: [Point]) -> Bool {
  every point in points {
    turn(edge.start, edge.end, apex) < turn(edge.start, edge.end, point)
      or (turn(edge.start, edge.end, apex) == turn(edge.start, edge.end, point)
        and not rises(point, apex))
  }
}

// The point is beyond whichever of the apex's edges it's outside, or else within them.
spec fn has_a_side(point: Point, edge: Edge, apex: Point) -> Bool {
  opaque

  if turn(edge.start, apex, point) < 0 {
    is_beyond(point, edge.start, apex)
  } else if turn(apex, edge.end, point) < 0 {
    is_beyond(point, apex, edge.end)
  } else {
    is_within(point, [edge.start, apex, edge.end])
  }
}

spec fn divides(apex: Point, edge: Edge, points: [Point]) -> Bool {
  apex != edge.start
    and apex != edge.end
    and every point in points { has_a_side(point, edge, apex) }
}

proof fn divides_in_any_order(apex: Point, edge: Edge, points: [Point], reordered: [Point]) {
  require divides(apex, edge, points), is_permutation(reordered, points)
  claim divides(apex, edge, reordered)
}

proof fn finds_a_side(point: Point, edge: Edge, apex: Point) {
  require is_beyond(point, edge.start, edge.end), is_beyond(apex, edge.start, edge.end)
  require turn(edge.start, edge.end, apex) <= turn(edge.start, edge.end, point)
  claim has_a_side(point, edge, apex)

  (start, end, way) = (edge.start, edge.end, rises(edge.start, edge.end))
  (depth, peak) = (-turn(start, end, point), -turn(start, end, apex))
  span = progress(way, end) - progress(way, start)
  if turn(start, apex, point) < 0 {
    is_nearer(
      turn(start, apex, point),
      span,
      depth,
      peak,
      progress(way, point) - progress(way, start),
      progress(way, apex) - progress(way, start),
    )
  } else if turn(apex, end, point) < 0 {
    is_nearer(
      turn(apex, end, point),
      span,
      depth,
      peak,
      progress(way, end) - progress(way, point),
      progress(way, end) - progress(way, apex),
    )
  } else {
    cover.within_triangle(point, start, apex, end, [start, apex, end])
  }
}

// A point that's outside a side, and no farther out than the apex, is nearer to that side's foot.
proof fn is_nearer(side: Int, span: Int, depth: Int, peak: Int, to_point: Int, to_apex: Int) {
  require side * span == peak * to_point - depth * to_apex,
    side < 0,
    span > 0,
    0 < depth <= peak,
    to_apex > 0
  claim to_point < to_apex
}

proof fn apex_divides(points: [Point], edge: Edge, apex: Point) {
  require are_beyond(points, edge.start, edge.end), is_apex(apex, edge, points), points.has(apex)
  claim divides(apex, edge, points)

  prove every point in points { has_a_side(point, edge, apex) } by {
    finds_a_side(point, edge, apex)
  }
}

// The first split has an edge from the first point to itself, and the last point for its apex.
proof fn ends_divide(rest: [Point], points: [Point], original: [Point], first: Point, last: Point) {
  require is_permutation(points, original), points.size > 0, rest == points[1..], rises(first, last)
  require every point in original { not rises(point, first) and not rises(last, point) }

  spec edge = Edge { start: first, end: first }
  claim divides(last, edge, rest)

  prove every point in points { has_a_side(point, edge, last) } by {
    chains.turns_agree(first, last, point)
    if turn(first, last, point) == 0 {
      chains.within_segment(point, first, last, [first, last, first])
    }
  }
}

spec fn is_laid_out(points: [Point], edge: Edge, before: Int, after: Int) -> Bool {
  0 <= before
    and 0 <= after
    and before + 1 + after <= points.size
    and divides(points[before], edge, points)
    and (every at in 0..points.size {
      (turn(edge.start, points[before], points[at]) < 0) == (at < before)
    })
    and every at in before + 1..points.size {
      (turn(points[before], edge.end, points[at]) < 0) == (at < before + 1 + after)
    }
}

proof fn sides_are_beyond(points: [Point], first: [Point], second: [Point], edge: Edge) {
  require is_laid_out(points, edge, first.size, second.size)
  require first == points[..first.size],
    second == points[first.size + 1..first.size + 1 + second.size]

  spec apex = points[first.size]
  claim are_beyond(first, edge.start, apex) and are_beyond(second, apex, edge.end)
}

proof fn sides_are_reordered<T: Located + Plain>(
  found: [T],
  divided: [T],
  before: Int,
  after: Int,
) {
  spec end = before + 1 + after

  require 0 <= before, 0 <= after, end <= found.size, found.size == divided.size
  require is_permutation(found[..before], divided[..before])
  require is_permutation(found[before + 1..end], divided[before + 1..end])
  require identical(found[before], divided[before]), identical(found[end..], divided[end..])

  claim is_permutation(found, divided)
  claim is_permutation(points_of(found[..before]), points_of(divided)[..before])
  claim is_permutation(points_of(found[before + 1..end]), points_of(divided)[before + 1..end])

  point.same_points(found[..before], divided[..before])
  point.same_points(found[before + 1..end], divided[before + 1..end])
  prove points_of(divided[..before]) == points_of(divided)[..before]
  prove points_of(divided[before + 1..end]) == points_of(divided)[before + 1..end]
  prove identical(found, found[..before] + [found[before]] + found[before + 1..end] + found[end..])
  prove identical(
    divided,
    divided[..before] + [found[before]] + divided[before + 1..end] + found[end..],
  )
}

// Whether the corners before one of them, and those after it, are each a convex chain.
spec fn has_two_chains(corners: [Point], edge: Edge, middle: Int) -> Bool {
  opaque

  0 <= middle < corners.size
    and are_beyond(corners[..middle], edge.start, corners[middle])
    and are_beyond(corners[middle + 1..], corners[middle], edge.end)
    and is_convex(
      path(edge.start, corners[..middle], corners[middle]),
      rises(edge.start, corners[middle]),
    )
    and is_convex(
      path(corners[middle], corners[middle + 1..], edge.end),
      rises(corners[middle], edge.end),
    )
}

// What split finds: two chains that meet at the apex, and cover the points.
spec fn is_split(corners: [Point], edge: Edge, apex: Point, points: [Point]) -> Bool {
  covers(path(edge.start, corners, edge.end), points) and any middle in 0..corners.size {
    corners[middle] == apex and has_two_chains(corners, edge, middle)
  }
}

// The points that were outside one of the apex's edges, with their corners at the front.
spec data Side { points: List<Point>, corners: Int }

proof fn sides_cover(corners: [Point], first: Side, second: Side, divided: [Point], edge: Edge) {
  spec before = first.points.size
  spec end = before + 1 + second.points.size

  require is_laid_out(divided, edge, before, second.points.size)
  require is_permutation(first.points, divided[..before]),
    is_permutation(second.points, divided[before + 1..end])
  require 0 <= first.corners <= before, 0 <= second.corners <= second.points.size

  spec apex = divided[before]

  require is_chain(edge.start, first.points[..first.corners], apex, first.points)
  require is_chain(apex, second.points[..second.corners], edge.end, second.points)
  require corners.size == first.corners + 1 + second.corners, corners[first.corners] == apex
  require corners[..first.corners] == first.points[..first.corners]
  require corners[first.corners + 1..] == second.points[..second.corners]

  claim is_split(corners, edge, apex, divided)

  sides_are_beyond(divided, divided[..before], divided[before + 1..end], edge)
  permutation_all(first.points, divided[..before], point => is_beyond(point, edge.start, apex))
  permutation_all(
    second.points,
    divided[before + 1..end],
    point => is_beyond(point, apex, edge.end),
  )
  prove has_two_chains(corners, edge, first.corners) by {
    unfold has_two_chains(corners, edge, first.corners)
  }

  whole = path(edge.start, corners, edge.end)
  out = path(edge.start, first.points[..first.corners], apex)
  home = path(apex, second.points[..second.corners], edge.end)
  cover.covers_more(whole, out, first.points)
  cover.covers_more(whole, home, second.points)
  prove every at in 0..divided.size { is_within(divided[at], whole) } by {
    if at >= end {
      cover.within_through(divided[at], [edge.start, apex, edge.end], whole)
    }
  }
}

proof fn short_chain(points: [Point], edge: Edge) {
  require points.size <= 1, are_beyond(points, edge.start, edge.end), edge.start != edge.end
  claim is_chain(edge.start, points[..points.size], edge.end, points)

  if points.size == 1 { chains.turns_agree(edge.start, edge.end, points[0]) }
}

// The two chains make one, since the apex is farther out than the corners on each side of it.
proof fn joins_at_apex(points: [Point], original: [Point], size: Int, edge: Edge, apex: Point) {
  require is_permutation(points, original),
    0 <= size <= points.size,
    is_split(points[..size], edge, apex, original)
  require are_beyond(original, edge.start, edge.end),
    is_apex(apex, edge, original),
    original.has(apex)
  claim is_chain(edge.start, points[..size], edge.end, points)

  corners = points[..size]
  prove every middle in 0..size {
    if corners[middle] == apex and has_two_chains(corners, edge, middle) {
      is_convex(path(edge.start, corners, edge.end), rises(edge.start, edge.end))
    }
  } by {
    turns_at_apex(corners, edge, middle)
  }
}

proof fn turns_at_apex(corners: [Point], edge: Edge, middle: Int) {
  require 0 <= middle < corners.size, has_two_chains(corners, edge, middle)
  require is_apex(corners[middle], edge, corners), is_beyond(corners[middle], edge.start, edge.end)
  claim is_convex(path(edge.start, corners, edge.end), rises(edge.start, edge.end))

  unfold has_two_chains(corners, edge, middle)
  (apex, way) = (corners[middle], rises(edge.start, edge.end))
  whole = path(edge.start, corners, edge.end)
  (out, home) =
    (path(edge.start, corners[..middle], apex), path(apex, corners[middle + 1..], edge.end))
  prove every at in 0..middle + 2 { whole[at] == out[at] }
  prove every at in middle + 1..whole.size { whole[at] == home[at - middle - 1] }
  prove is_convex(out, way) and is_convex(home, way)
  prove every at in 1..whole.size { progress(way, whole[at - 1]) < progress(way, whole[at]) }

  chains.turns_agree(edge.start, edge.end, apex)
  prove progress(way, whole[middle])
    < progress(way, whole[middle + 1])
    < progress(way, whole[middle + 2])
  chains.turns_at_peak(way, edge.start, edge.end, whole[middle], apex, whole[middle + 2])
  prove every at in 2..whole.size { turn(whole[at - 2], whole[at - 1], whole[at]) > 0 } by {
    if at > middle + 2 {
      prove turn(home[at - middle - 3], home[at - middle - 2], home[at - middle - 1]) > 0
    }
  }
}

// The first split's two chains go there and back, and so are the whole hull.
proof fn closes(points: [Point], rest: [Point], size: Int, last: Point) {
  require 0 <= size < points.size, is_permutation(points[1..], rest), rises(points[0], last)

  spec edge = Edge { start: points[0], end: points[0] }

  require is_split(points[1..][..size], edge, last, rest)

  claim starts_with_hull(points, size + 1)

  (others, corners) = (points[1..][..size], points[..size + 1])
  ring = path(points[0], others, points[0])
  cover.covers_more(corners, ring, rest)
  prove every middle in 0..size {
    if others[middle] == last and has_two_chains(others, edge, middle) {
      polygon.is_polygon(corners)
    }
  } by {
    polygon.halves_join(corners, middle + 1)
  }
}
