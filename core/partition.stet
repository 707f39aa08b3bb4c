// Finds a hull by dividing the points around extreme ones, as quickhull does, and switches to
// sorting wherever the parts don't shrink fast enough. Dividing keeps the points' order, so the
// parts of a traced outline soon turn out to be sorted already, and only need to be scanned.

import cpu/simd512
import ./marks
import ./point { Located, Point, height, rank }
import ./scan

// A directed edge between two corners of the same half of the hull.
data Edge { start: Point, end: Point }

// A group this small is quicker to sort than to divide.
const max_small_group = 10

// Moves the hull's corners to the front, counterclockwise from the first by rank, and counts them.
pub fn hull<T: Located + Plain>(edit points: [T]) -> Size {
  hull_within(edit points, first_limit(points.size))
}

// A group that's larger than its limit is sorted, and the limit falls by a quarter at each level,
// so there are O(log n) levels. The first limit lets about seven splits achieve nothing, which
// costs less than one sort.
fn first_limit(size: Size) -> Int { 8 * size }

fn next_limit(limit: Int) -> Int { limit / 4 * 3 }

fn hull_within<T: Located + Plain>(edit points: [T], limit: Int) -> Size {
  claim is_permutation(points, old points)
  claim result <= points.size and (result == 0) == points.is_empty()

  if points.is_empty() { return 0 }
  (first_at, last_at) = find_ends(points)
  if first_at == last_at { return 1 }

  // The hull is one chain that goes from the first point to the last and back again.
  apex_at = start_at(edit points, first_at, last_at) - 1
  edge = Edge { start: points[0].point(), end: points[0].point() }
  1 + split(edit points[1..], edge, apex_at, limit)
}

// The positions of the first and the last point by rank, which are both corners.
simd fn find_ends<T: Located + Plain>(points: [T]) -> (Size, Size) {
  require not points.is_empty()

  simd512.enable()

  var first = Int.max_value(), last = Int.min_value()
  for point in points {
    (first, last) = (min(first, rank(point)), max(last, rank(point)))
  }

  (
    marks.first_where(0, points.size, at => rank(points[at]) == first),
    marks.first_where(0, points.size, at => rank(points[at]) == last),
  )
}

// Brings the first point to the front, so that an outline goes counterclockwise from there if it's
// in order. Returns where the last point has gone.
fn start_at<T: Located + Plain>(edit points: [T], first_at: Size, last_at: Size) -> Size {
  claim is_permutation(points, old points)

  // So few will be sorted anyway.
  if points.size <= max_small_group {
    points.swap(0, first_at)
    return if last_at == 0 { first_at } else { last_at }
  }

  points.rotate_left(first_at)
  moved_to = last_at - first_at + if last_at < first_at { points.size } else { 0 }

  (first, last) = (points[0].point(), points[moved_to].point())
  (outward, homeward) = (points[moved_to / 2], points[(moved_to + points.size) / 2])
  if height(first, last, outward.point()) >= height(first, last, homeward.point()) {
    return moved_to
  }

  points[1..].reverse()
  points.size - moved_to
}

// Moves the corners between an edge's ends to the front, in order, and counts them. All the points
// are outside the edge.
fn chain<T: Located + Plain>(edit points: [T], edge: Edge, limit: Int) -> Size {
  claim is_permutation(points, old points)
  claim result <= points.size

  if points.size <= 1 { return points.size }
  if points.size <= max_small_group or points.size > limit {
    return scan.sort_and_scan(edit points, edge.start, edge.end)
  }

  if scan.is_in_order(points, edge.start, edge.end) {
    return scan.scan(edit points, edge.start, edge.end)
  }

  // allow(may-not-terminate): the limit falls at each level, and keeps the depth to about 80 for a billion points
  split(edit points, edge, find_apex(points, edge), limit)
}

// Does chain's job by replacing the edge with two that meet at the apex. The points are laid out as
//
//     outside the first edge | apex | outside the second edge | inside
//
// and when both sides are done, the apex and the corners after it move down to join the others.
fn split<T: Located + Plain>(edit points: [T], edge: Edge, apex_at: Size, limit: Int) -> Size {
  claim is_permutation(points, old points)
  claim result <= points.size

  apex = points[apex_at].point()
  to_apex = Edge { start: edge.start, end: apex }
  from_apex = Edge { start: apex, end: edge.end }

  before = gather(edit points, to_apex)
  points.swap(before, find_again(points, apex, apex_at))
  after = gather(edit points[before + 1..], from_apex)

  corners_before = chain(edit points[..before], to_apex, next_limit(limit))
  corners_after = chain(edit points[before + 1..before + 1 + after], from_apex, next_limit(limit))
  move_down(edit points, before, corners_before, 1 + corners_after)
  corners_before + 1 + corners_after
}

// Where a point is that wasn't gathered, and so can only have moved back.
simd fn find_again<T: Located + Plain>(points: [T], point: Point, was_at: Size) -> Size {
  simd512.enable()

  if points[was_at].point() == point { return was_at }
  marks.first_where(was_at, points.size, at => rank(points[at]) == rank(point))
}

// Moves a run of points to an earlier position, keeping their order.
inline fn move_down<T: Located + Plain>(edit points: [T], from: Size, to: Size, count: Size) {
  claim is_permutation(points, old points)

  if to == from { return }
  for k in 0..count { points.swap(to + k, from + k) }
}

// Moves the points that are outside an edge to the front, in order, and counts them.
simd fn gather<T: Located + Plain>(edit points: [T], edge: Edge) -> Size {
  claim is_permutation(points, old points)

  simd512.enable()

  if normal_of(edge) is some(normal) {
    level = normal.dot(edge.start)
    gather_by(edit points, point => normal.dot(point) > level)
  } else {
    gather_by(edit points, point => height(edge.start, edge.end, point) > 0)
  }
}

inline fn gather_by<T: Located + Plain>(edit points: [T], is_outside: fn(Point) -> Bool) -> Size {
  claim is_permutation(points, old points)

  var size: Size = 0
  for run in 0..points.size by marks.run_size {
    outside = marks.of_run(run, points.size, at => is_outside(points[at].point()))
    size = marks.keep(edit points, size, run, outside)
  }

  size
}

// The position of a corner that's as far outside an edge as any point.
simd fn find_apex<T: Located + Plain>(points: [T], edge: Edge) -> Size {
  require not points.is_empty()

  simd512.enable()

  if normal_of(edge) is some(normal) {
    find_highest(points, point => normal.dot(point))
  } else {
    find_highest(points, point => height(edge.start, edge.end, point))
  }
}

inline fn find_highest<T: Located + Plain, H: Number>(
  points: [T],
  height_of: fn(Point) -> H,
) -> Size {
  require not points.is_empty()

  var top = height_of(points[0].point())
  for item in points { top = max(top, height_of(item.point())) }

  // Points that tie are on one edge of the hull, and only its ends are corners.
  var first = Int.max_value()
  for item in points {
    first = min(first, if height_of(item.point()) == top { rank(item) } else { Int.max_value() })
  }

  marks.first_where(0, points.size, at => rank(points[at]) == first)
}

// Points straight out from an edge.
data Normal { x: i32, y: i32 } where x > i32.min_value() and y > i32.min_value()

// Only the first few edges of a very wide hull have none, and need 128 bits, which are much slower.
inline fn normal_of(edge: Edge) -> Normal? {
  (x, y) = (Int(edge.end.y) - edge.start.y, Int(edge.start.x) - edge.end.x)
  if max(x.abs(), y.abs()) > i32.max_value() { none } else { Normal { x: i32(x), y: i32(y) } }
}

inline fn Normal.dot(self, point: Point) -> Int { Int(@x) * point.x + Int(@y) * point.y }
