// Finds a hull by dividing the points around extreme ones, as quickhull does, and switches to
// sorting wherever the parts don't shrink fast enough.

import ./point { Point, height, narrow_height, rank }
import ./scan

// A directed edge between two corners of the same half of the hull.
data Edge { start: Point, end: Point }

// The points that are outside an edge, once they've been moved to the front of a slice. Unless
// there are none, the apex is the farthest of them, and is a corner.
data Group { size: Size, apex_at: Size }

// Moves the hull's corners to the front, counterclockwise from the first by rank, and counts them.
pub fn hull(edit points: [Point]) -> Size { hull_within(edit points, first_limit(points.size)) }

// A group that's larger than its limit is sorted, and the limit falls by a quarter at each level,
// so there are O(log n) levels. The first limit lets about seven splits achieve nothing, which
// costs less than one sort.
fn first_limit(size: Size) -> Int { 8 * size }

fn next_limit(limit: Int) -> Int { limit / 4 * 3 }

fn hull_within(edit points: [Point], limit: Int) -> Size {
  claim is_permutation(points, old points)
  claim result <= points.size and (result == 0) == points.is_empty()

  if points.is_empty() { return 0 }
  (first_at, last_at) = find_ends(points)
  first = points[first_at]
  last = points[last_at]
  if first == last { return 1 }

  // The hull is one chain that goes from the first point to the last and back again.
  points.swap(0, first_at)
  rest = Group {
    size: points.size - 1,
    apex_at: (if last_at == 0 { first_at } else { last_at }) - 1,
  }

  max_height = i128(Int(last.x) - first.x) * u32.max_value()
  1 + split(edit points[1..], Edge { start: first, end: first }, rest, max_height, limit)
}

// The positions of the first and the last point by rank, which are both corners.
fn find_ends(points: [Point]) -> (Size, Size) {
  require not points.is_empty()

  var first_at: Size = 0, last_at: Size = 0, first = points[0], last = points[0]
  for at, point in points {
    // Most points are ruled out by x alone, which is quicker than working out a rank.
    if point.x <= first.x and rank(point) < rank(first) { (first_at, first) = (at, point) }
    if point.x >= last.x and rank(point) > rank(last) { (last_at, last) = (at, point) }
  }

  (first_at, last_at)
}

// Moves the corners between an edge's ends to the front of its group, in order, and counts them.
inline fn chain(edit points: [Point], edge: Edge, group: Group, limit: Int) -> Size {
  claim is_permutation(points, old points)
  claim result <= group.size

  if group.size <= 1 { return group.size }
  if group.size > limit {
    return scan.sort_and_scan(edit points[..group.size], edge.start, edge.end)
  }

  // allow(deep-input): the limit keeps the depth to about 80 for a billion points
  split(edit points, edge, group, height(edge.start, edge.end, points[group.apex_at]), limit)
}

// Does chain's job by replacing the edge with two that meet at the apex. The group is laid out as
//
//     outside the first edge | apex | outside the second edge | inside
//
// and when both sides are done, the apex and the corners after it move down to join the others.
fn split(edit points: [Point], edge: Edge, group: Group, max_height: i128, limit: Int) -> Size {
  claim is_permutation(points, old points)
  claim result <= group.size
  decreases group.size

  apex = points[group.apex_at]
  to_apex = Edge { start: edge.start, end: apex }
  from_apex = Edge { start: apex, end: edge.end }

  points.swap(group.apex_at, group.size - 1)
  before = gather(edit points[..group.size - 1], to_apex, max_height)
  points.swap(before.size, group.size - 1)
  after = gather(edit points[before.size + 1..group.size], from_apex, max_height)

  prove is_permutation(points, old points)
  corners_before = chain(edit points, to_apex, before, next_limit(limit))
  corners_after = chain(edit points[before.size + 1..], from_apex, after, next_limit(limit))
  prove is_permutation(points, old points)
  move_down(edit points, before.size, corners_before, 1 + corners_after)
  corners_before + 1 + corners_after
}

// Moves a run of points to an earlier position, keeping their order.
inline fn move_down(edit points: [Point], from: Size, to: Size, count: Size) {
  claim is_permutation(points, old points)

  if to == from { return }
  for k in 0..count { points.swap(to + k, from + k) }
}

// Moves the points that are outside an edge to the front. No height may be beyond ±max_height.
//
// The last apex's height is such a bound. Its group and its edge's ends all lie in a parallelogram
// that stands on the edge and reaches the apex. The parallelogram's area is the apex's height, and
// a height is twice the area of a triangle inside it. So only the first levels of a very wide hull
// need 128 bits, which are four times slower.
inline fn gather(edit points: [Point], edge: Edge, max_height: i128) -> Group {
  if max_height <= Int.max_value() {
    gather_by(edit points, point => narrow_height(edge.start, edge.end, point))
  } else {
    gather_by(edit points, point => height(edge.start, edge.end, point))
  }
}

inline fn gather_by<H: Number>(edit points: [Point], height_of: fn(Point) -> H) -> Group {
  claim is_permutation(points, old points)
  claim result.size <= points.size

  var size: Size = 0, apex_at: Size = 0, apex_height: H = 0
  for at in 0..points.size {
    point = points[at]
    point_height = height_of(point)

    // Swapping every point is quicker than a branch that can't be predicted.
    points.swap(size, at)
    if point_height >= apex_height {
      // Points that tie are on one edge of the hull, and only its ends are corners.
      if point_height > apex_height or rank(point) < rank(points[apex_at]) {
        (apex_at, apex_height) = (size, point_height)
      }
    }

    size += Int(point_height > 0)
  }

  Group { size, apex_at }
}
