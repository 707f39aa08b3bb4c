// The sorting method, which is Andrew's monotone chain with its stack kept in the array's front.

part proofs/scan

import cpu/simd512
import ./bitmask
import ./point { ByRank, Located, Point, height, points_of, rank }
import ./sort
import ./proofs/chain { are_beyond, is_beyond, is_chain, is_convex, progress, rises }
import ./proofs/cover { covers, is_within }
import ./proofs/rules { turn }

// Moves the hull's corners between start and end to the front, in order, and counts them. Start and
// end are corners of the same half of the hull, and all the points are outside the edge that joins
// them.
pub fn sort_and_scan<T: Located + Plain>(edit points: [T], start: Point, end: Point) -> Size {
  require not points.is_empty()
  proved require are_beyond(points_of(points), start, end)
  claim is_permutation(points, old points)
  claim result <= points.size
  claim is_chain(start, points_of(points)[..result], end, points_of(points))

  sort.by_key(edit points, ByRank {})
  if rank(start) > rank(end) { points.reverse() }

  proof point.same_points(points, old points)
  proof sorted_is_in_order(points_of(points), points_of(old points), start, end)
  scan(edit points, start, end)
}

pub spec fn goes_toward(points: [Point], start: Point, end: Point) -> Bool {
  every at in 1..points.size {
    if start.x > end.x {
      points[at - 1].x >= points[at].x
    } else {
      points[at - 1].x <= points[at].x
    }
  }
}

// Whether the points need no sorting, as those of a traced outline often don't. Those with the same
// x can be in any order, since the scan keeps only the outermost.
pub simd fn is_in_order<T: Located + Plain>(points: [T], start: Point, end: Point) -> Bool {
  require not points.is_empty()
  claim if result { goes_toward(points_of(points), start, end) }

  simd512.enable()

  flip: i32 = if start.x > end.x { -1 } else { 0 }
  pairs = points.size - 1
  bitmask.first_where(0, pairs, at => points[at].point().x ^ flip > points[at + 1].point().x ^ flip)
    == pairs
}

// Does sort_and_scan's job for points that are in order.
pub fn scan<T: Located + Plain>(edit points: [T], start: Point, end: Point) -> Size {
  require not points.is_empty()
  proved require are_beyond(points_of(points), start, end)
    and goes_toward(points_of(points), start, end)
  claim is_permutation(points, old points)
  claim result <= points.size
  claim is_chain(start, points_of(points)[..result], end, points_of(points))

  // Every x is between the ends', so a product can only pass 64 bits if those are far apart.
  if (Int(end.x) - start.x).abs() <= i32.max_value() {
    scan_by(edit points, start, end, is_narrow: true)
  } else {
    scan_by(edit points, start, end, is_narrow: false)
  }
}

inline fn scan_by<T: Located + Plain>(
  edit points: [T],
  start: Point,
  end: Point,
  is_narrow: Bool,
) -> Size {
  spec all = points_of(old points)
  require not points.is_empty()
  proved require are_beyond(all, start, end) and goes_toward(all, start, end)
  proved require not is_narrow or (Int(end.x) - start.x).abs() <= i32.max_value()
  claim is_permutation(points, old points)
  claim result <= points.size
  claim is_chain(start, points_of(points)[..result], end, points_of(points))

  // These are the last two points of the chain, which begins with start.
  var previous = start, last = points[0].point(), corners: Size = 1
  spec var stack: [Point] = [start, last]
  proof first_push(all, start, end)
  for at in 1..=points.size {
    invariant 1 <= corners <= at and is_permutation(points, old points)
    invariant every later in at..points.size { points[later].point() == all[later] }
    invariant stack.size == corners + 1
      and last == stack[corners]
      and previous == stack[corners - 1]
    invariant every k in 0..corners { points[k].point() == stack[k + 1] }
    invariant is_scanned(stack, all, at, start, end)

    next = if at < points.size { points[at].point() } else { end }
    proof stack_is_between(stack, all, at, start, end)
    while not turns_left(previous, last, next, is_narrow) {
      decreases corners
      invariant stack.size == corners + 1
        and last == stack[corners]
        and previous == stack[corners - 1]
      invariant every k in 0..corners { points[k].point() == stack[k + 1] }
      invariant is_between_in_x(previous, start, end) and is_between_in_x(last, start, end)

      proof pop(stack, all, at, start, end)
      spec stack = stack[..corners]
      corners -= 1
      last = previous
      if corners == 0 { break }
      previous = if corners > 1 { points[corners - 2].point() } else { start }
    }

    if at == points.size { break }
    proof push(stack, all, at, start, end)
    spec stack = stack + [next]
    points.swap(corners, at)
    (previous, last, corners) = (last, next, corners + 1)
  }

  proof last_push(stack, all, points_of(points), start, end)
  corners
}

inline fn turns_left(a: Point, b: Point, c: Point, is_narrow: Bool) -> Bool {
  proved require not is_narrow
    or max((Int(b.x) - a.x).abs(), (Int(c.x) - b.x).abs()) <= i32.max_value()
  claim result == (turn(a, b, c) > 0)

  if is_narrow {
    (Int(b.x) - a.x) * (Int(c.y) - b.y) > (Int(b.y) - a.y) * (Int(c.x) - b.x)
  } else {
    height(a, c, b) > 0
  }
}
