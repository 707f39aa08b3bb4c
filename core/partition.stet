// Finds a hull by dividing the points around extreme ones, as quickhull does, and switches to
// sorting wherever the parts don't shrink fast enough. Dividing keeps the points' order, so the
// parts of a traced outline soon turn out to be sorted already, and only need to be scanned.

part proofs/partition

import cpu/simd512
import ./bitmask
import ./point { ByRank, Located, Point, height, points_of, rank }
import ./scan
import ./proofs/chain as chains {
  are_beyond, is_beyond, is_chain, is_convex, path, progress, rises,
}
import ./proofs/cover { covers, is_within }
import ./proofs/logs { bits, quarters }
import ./proofs/polygon { starts_with_hull }
import ./proofs/reorder
import ./proofs/rules { turn }

// A directed edge between two corners of the same half of the hull.
data Edge { start: Point, end: Point }

// A group this small is quicker to sort than to divide.
const max_small_group = 10

// Moves the hull's corners to the front, counterclockwise from the first by rank, and counts them.
pub fn hull<T: Located + Plain>(edit points: [T]) -> Size {
  claim is_permutation(points, old points)
  claim result <= points.size and (result == 0) == points.is_empty()
  claim starts_with_hull(points_of(points), result)
  claim before hull_within(_, limit) { quarters(limit) <= 3 * bits((old points).size) + 9 }

  hull_within(edit points, first_limit(points.size))
}

// A group that's larger than its limit is sorted, and the limit falls by a quarter at each level,
// so there are O(log n) levels. The first limit lets about seven splits achieve nothing, which
// costs less than one sort.
fn first_limit(size: Size) -> Int {
  claim quarters(result) <= 3 * bits(size) + 9

  proof logs.quarters_are_few(8 * size)
  prove bits(8 * size) <= 1 + bits(4 * size) <= 2 + bits(2 * size) <= 3 + bits(size)
  8 * size
}

fn next_limit(limit: Int) -> Int { limit / 4 * 3 }

fn hull_within<T: Located + Plain>(edit points: [T], limit: Int) -> Size {
  claim is_permutation(points, old points)
  claim result <= points.size and (result == 0) == points.is_empty()
  claim starts_with_hull(points_of(points), result)

  if points.is_empty() { return 0 }

  (first_at, last_at) = find_ends(points)
  if first_at == last_at { return 1 }

  // The hull is one chain that goes from the first point to the last and back again.
  apex_at = start_at(edit points, first_at, last_at) - 1
  edge = Edge { start: points[0].point(), end: points[0].point() }
  spec started = points
  spec apex = points[apex_at + 1].point()
  proof point.same_points(points, old points)
  proof ends_divide(
    points_of(points[1..]),
    points_of(points),
    points_of(old points),
    edge.start,
    apex,
  )
  corners = split(edit points[1..], edge, apex_at, limit)

  prove points_of(points[1..]) == points_of(points)[1..]
  proof closes(points_of(points), points_of(started[1..]), corners, apex)
  1 + corners
}

// The positions of the first and the last point by rank, which are both corners.
simd fn find_ends<T: Located + Plain>(points: [T]) -> (Size, Size) {
  require not points.is_empty()
  claim result.0 < points.size and result.1 < points.size
  claim every point in points {
    rank(points[result.0]) <= rank(point) <= rank(points[result.1])
  }

  claim (result.0 == result.1) == (rank(points[result.0]) == rank(points[result.1]))

  simd512.enable()

  (first, last) = point.key_range(points, ByRank {})
  (find_rank(points, 0, first), find_rank(points, 0, last))
}

// The first position, from some place on, of a point that's known to be there.
inline fn find_rank<T: Located + Plain>(points: [T], from: Size, wanted: Int) -> Size {
  proved require any at in from..points.size { rank(points[at]) == wanted }
  claim from <= result < points.size and rank(points[result]) == wanted
  claim every at in from..result { rank(points[at]) != wanted }

  bitmask.first_where(from, points.size, at => rank(points[at]) == wanted)
}

// Brings the first point to the front, so that an outline goes counterclockwise from there if it's
// in order. Returns where the last point has gone.
fn start_at<T: Located + Plain>(edit points: [T], first_at: Size, last_at: Size) -> Size {
  require first_at < points.size, last_at < points.size, first_at != last_at
  claim is_permutation(points, old points)
  claim 0 < result < points.size
  claim identical(points[0], (old points)[first_at])
    and identical(points[result], (old points)[last_at])

  // So few will be sorted anyway.
  if points.size <= max_small_group {
    points.swap(0, first_at)
    return if last_at == 0 { first_at } else { last_at }
  }

  points.rotate_left(first_at)
  moved_to = last_at - first_at + if last_at < first_at { points.size } else { 0 }

  (first, last) = (points[0].point(), points[moved_to].point())
  (outward, homeward) = (points[moved_to / 2], points[(moved_to + points.size) / 2])
  if height(first, last, outward.point()) >= height(first, last, homeward.point()) {
    return moved_to
  }

  points[1..].reverse()
  points.size - moved_to
}

// Moves the corners between an edge's ends to the front, in order, and counts them. All the points
// are outside the edge.
fn chain<T: Located + Plain>(edit points: [T], edge: Edge, limit: Int) -> Size {
  decreases 2 * quarters(limit) + 1
  proved require are_beyond(points_of(points), edge.start, edge.end) and edge.start != edge.end
  claim is_permutation(points, old points)
  claim result <= points.size
  claim is_chain(edge.start, points_of(points)[..result], edge.end, points_of(points))
  claim terminates

  if points.size <= 1 {
    proof short_chain(points_of(points), edge)
    return points.size
  }

  if points.size <= max_small_group or points.size > limit {
    return scan.sort_and_scan(edit points, edge.start, edge.end)
  }

  if scan.is_in_order(points, edge.start, edge.end) {
    return scan.scan(edit points, edge.start, edge.end)
  }

  apex_at = find_apex(points, edge)
  spec apex = points[apex_at].point()
  proof apex_divides(points_of(points), edge, apex)

  // allow(deep-input): the limit falls at each level, and keeps the depth to about 80 for a billion points
  corners = split(edit points, edge, apex_at, limit)
  proof joins_at_apex(points_of(points), points_of(old points), corners, edge, apex)
  corners
}

// Does chain's job by replacing the edge with two that meet at the apex. The points are laid out as
//
//     outside the first edge | apex | outside the second edge | inside
//
// and when both sides are done, the apex and the corners after it move down to join the others.
fn split<T: Located + Plain>(edit points: [T], edge: Edge, apex_at: Size, limit: Int) -> Size {
  spec all = points_of(old points)
  require apex_at < points.size
  decreases 2 * quarters(next_limit(limit)) + 2
  proved require divides(all[apex_at], edge, all)
  claim is_permutation(points, old points)
  claim result <= points.size
  claim is_split(points_of(points)[..result], edge, all[apex_at], all)

  apex = points[apex_at].point()
  to_apex = Edge { start: edge.start, end: apex }
  from_apex = Edge { start: apex, end: edge.end }

  (before, after) = divide(edit points, edge, apex_at)
  spec divided = points
  spec second = points[before + 1..before + 1 + after]
  proof sides_are_beyond(points_of(points), points_of(points[..before]), points_of(second), edge)
  corners_before = chain(edit points[..before], to_apex, next_limit(limit))
  corners_after = chain(edit points[before + 1..before + 1 + after], from_apex, next_limit(limit))

  spec found = points
  proof sides_are_reordered(found, divided, before, after)
  move_down(edit points, before, corners_before, 1 + corners_after)
  proof {
    point.same_points(divided, old points)
    sides_cover(
      points_of(points)[..corners_before + 1 + corners_after],
      Side { points: points_of(found[..before]), corners: corners_before },
      Side { points: points_of(found[before + 1..before + 1 + after]), corners: corners_after },
      points_of(divided),
      edge,
    )
  }

  corners_before + 1 + corners_after
}

// Lays the points out for split, and counts those that are outside each edge.
inline fn divide<T: Located + Plain>(edit points: [T], edge: Edge, apex_at: Size) -> (Size, Size) {
  spec all = points_of(old points)
  require apex_at < points.size
  proved require divides(all[apex_at], edge, all)
  claim is_permutation(points, old points)
  claim result.0 + 1 + result.1 <= points.size and points[result.0].point() == all[apex_at]
  claim is_laid_out(points_of(points), edge, result.0, result.1)

  apex = points[apex_at].point()
  before = gather(edit points, Edge { start: edge.start, end: apex })
  proof chains.turns_agree(edge.start, apex, apex)
  points.swap(before, find_again(points, apex, apex_at))

  spec swapped = points
  prove is_permutation(swapped, old points)

  after = gather(edit points[before + 1..], Edge { start: apex, end: edge.end })
  proof {
    permutation_all(
      points[before + 1..],
      swapped[before + 1..],
      item => turn(edge.start, apex, item.point()) >= 0,
    )
    reorder.in_part(points, swapped, before + 1, points.size)
    divides_in_any_order(apex, edge, all, points_of(points))
  }

  (before, after)
}

// Where a point is that wasn't gathered, and so can only have moved back.
simd fn find_again<T: Located + Plain>(points: [T], point: Point, was_at: Size) -> Size {
  require was_at < points.size
  proved require any at in was_at..points.size { points[at].point() == point }
  claim result < points.size and points[result].point() == point

  simd512.enable()

  if points[was_at].point() == point { was_at } else { find_rank(points, was_at, rank(point)) }
}

// Moves a run of points to an earlier position, keeping their order.
inline fn move_down<T: Located + Plain>(edit points: [T], from: Size, to: Size, count: Size) {
  proved require to <= from and from + count <= points.size
  claim is_permutation(points, old points)
  claim every k in 0..to { identical(points[k], (old points)[k]) }
  claim every k in to..to + count { identical(points[k], (old points)[k - to + from]) }

  if to == from { return }
  for k in 0..count {
    invariant every at in 0..points.size {
      to <= at < from + k or identical(points[at], (old points)[at])
    }

    points.swap(to + k, from + k)
  }
}

// Moves the points that are outside an edge to the front, in order, and counts them.
simd fn gather<T: Located + Plain>(edit points: [T], edge: Edge) -> Size {
  claim is_permutation(points, old points)
  claim result <= points.size
  claim is_gathered(points, old points, edge, result, points.size)

  simd512.enable()

  if normal_of(edge) is some(normal) {
    level = normal.dot(edge.start)
    gather_by(edit points, proof_only(edge), point => normal.dot(point) > level)
  } else {
    gather_by(edit points, proof_only(edge), point => height(edge.start, edge.end, point) > 0)
  }
}

inline fn gather_by<T: Located + Plain>(
  edit points: [T],
  edge: ProofOnly<Edge>,
  is_outside: fn(Point) -> Bool,
) -> Size {
  proved require every point: Point { is_outside(point) == (turn(edge.start, edge.end, point) < 0) }
  claim is_permutation(points, old points)
  claim result <= points.size
  claim is_gathered(points, old points, edge, result, points.size)

  var size: Size = 0
  for run in 0..points.size by bitmask.run_size {
    invariant size <= min(run, points.size) and is_permutation(points, old points)
    invariant is_gathered(points, old points, edge, size, min(run, points.size))

    spec (before, kept) = (points, size)
    outside = bitmask.of_run(run, points.size, at => is_outside(points[at].point()))
    size = bitmask.keep(edit points, size, run, outside)
    proof gathers_run(points, before, old points, edge, kept, size, run, outside)
  }

  size
}

// The position of a corner that's as far outside an edge as any point.
simd fn find_apex<T: Located + Plain>(points: [T], edge: Edge) -> Size {
  require not points.is_empty()
  claim result < points.size
  claim is_apex(points[result].point(), edge, points_of(points))

  simd512.enable()

  if normal_of(edge) is some(normal) {
    find_highest(points, point => normal.dot(point))
  } else {
    find_highest(points, point => height(edge.start, edge.end, point))
  }
}

inline fn find_highest<T: Located + Plain, H: Number>(
  points: [T],
  height_of: fn(Point) -> H,
) -> Size {
  require not points.is_empty()
  claim result < points.size
  claim every item in points {
    height_of(item.point()) < height_of(points[result].point())
      or (height_of(item.point()) == height_of(points[result].point())
        and rank(points[result]) <= rank(item))
  }

  var top = height_of(points[0].point())
  spec var top_at = 0
  for at, item in points {
    invariant 0 <= top_at < points.size and height_of(points[top_at].point()) == top
    invariant every done in 0..at { height_of(points[done].point()) <= top }

    level = height_of(item.point())
    spec top_at = if level > top { at } else { top_at }
    top = max(top, level)
  }

  // Points that tie are on one edge of the hull, and only its ends are corners.
  var first = Int.max_value()
  for at, item in points {
    invariant 0 <= top_at < points.size and height_of(points[top_at].point()) == top
    invariant first == rank(points[top_at]) or (first == Int.max_value() and at <= top_at)
    invariant every done in 0..at {
      height_of(points[done].point()) != top or first <= rank(points[done])
    }

    is_top = height_of(item.point()) == top
    spec top_at = if is_top and rank(item) <= first { at } else { top_at }
    first = min(first, if is_top { rank(item) } else { Int.max_value() })
  }

  find_rank(points, 0, first)
}

// Points straight out from an edge.
data Normal { x: i32, y: i32 } where x > i32.min_value() and y > i32.min_value()

// Only the first few edges of a very wide hull have none, and need 128 bits, which are much slower.
inline fn normal_of(edge: Edge) -> Normal? {
  claim if result is some(normal) { normal.is_of(edge) }

  (x, y) = (Int(edge.end.y) - edge.start.y, Int(edge.start.x) - edge.end.x)
  if max(x.abs(), y.abs()) > i32.max_value() { none } else { Normal { x: i32(x), y: i32(y) } }
}

inline fn Normal.dot(self, point: Point) -> Int { Int(@x) * point.x + Int(@y) * point.y }
