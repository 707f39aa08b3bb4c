// The sorting method, which is Andrew's monotone chain with its stack kept in the array's front.

import cpu/simd512
import ./marks
import ./point { Located, Point, height, rank }
import ./sort

// Moves the hull's corners between start and end to the front, in order, and counts them. Start and
// end are corners of the same half of the hull, and all the points are outside the edge that joins
// them.
pub fn sort_and_scan<T: Located + Plain>(edit points: [T], start: Point, end: Point) -> Size {
  claim is_permutation(points, old points)
  claim result <= points.size

  sort.by_rank(edit points)
  if rank(start) > rank(end) { points.reverse() }

  scan(edit points, start, end)
}

// Whether the points need no sorting, as those of a traced outline often don't. Those with the same
// x can be in any order, since the scan keeps only the outermost.
pub simd fn is_in_order<T: Located + Plain>(points: [T], start: Point, end: Point) -> Bool {
  require not points.is_empty()

  simd512.enable()

  flip: i32 = if start.x > end.x { -1 } else { 0 }
  pairs = points.size - 1
  marks.first_where(0, pairs, at => points[at].point().x ^ flip > points[at + 1].point().x ^ flip)
    == pairs
}

// Does sort_and_scan's job for points that are in order.
pub fn scan<T: Located + Plain>(edit points: [T], start: Point, end: Point) -> Size {
  claim is_permutation(points, old points)
  claim result <= points.size

  // Every x is between the ends', so a product can only pass 64 bits if those are far apart.
  if (Int(end.x) - start.x).abs() <= i32.max_value() {
    scan_by(edit points, start, end, (a, b, c) => {
      (Int(b.x) - a.x) * (Int(c.y) - b.y) > (Int(b.y) - a.y) * (Int(c.x) - b.x)
    })
  } else {
    scan_by(edit points, start, end, (a, b, c) => height(a, c, b) > 0)
  }
}

inline fn scan_by<T: Located + Plain>(
  edit points: [T],
  start: Point,
  end: Point,
  turns_left: fn(Point, Point, Point) -> Bool,
) -> Size {
  require not points.is_empty()
  claim is_permutation(points, old points)
  claim result <= points.size

  // These are the last two points of the chain, which begins with start.
  var previous = start, last = points[0].point(), corners: Size = 1
  for at in 1..=points.size {
    next = if at < points.size { points[at].point() } else { end }
    while not turns_left(previous, last, next) {
      corners -= 1
      last = previous
      if corners == 0 { break }
      previous = if corners > 1 { points[corners - 2].point() } else { start }
    }

    if at == points.size { break }
    points.swap(corners, at)
    (previous, last, corners) = (last, next, corners + 1)
  }

  corners
}
