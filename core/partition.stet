// Finds a hull by dividing the points around extreme ones.

import ./point { Point, height, rank }
import ./scan

// Moves the hull's corners to the front, counterclockwise from the first by rank, and counts them.
pub fn hull(edit points: [Point]) -> Size {
  if points.is_empty() { return 0 }
  (first_at, last_at) = find_ends(points)
  first = points[first_at]
  last = points[last_at]
  if first == last { return 1 }

  points.swap(0, first_at)
  points.swap(points.size - 1, if last_at == 0 { first_at } else { last_at })
  lower = chain(edit points[1..points.size - 1], first, last)
  points.swap(1 + lower, points.size - 1)
  2 + lower + chain(edit points[2 + lower..], last, first)
}

// The positions of the first and the last point by rank, which are both corners.
fn find_ends(points: [Point]) -> (Size, Size) {
  require not points.is_empty()

  var first_at: Size = 0, last_at: Size = 0, first = points[0], last = points[0]
  for at, point in points {
    // Most points are ruled out by x alone, which is quicker than working out a rank.
    if point.x <= first.x and rank(point) < rank(first) { (first_at, first) = (at, point) }
    if point.x >= last.x and rank(point) > rank(last) { (last_at, last) = (at, point) }
  }

  (first_at, last_at)
}

// Moves the corners between start and end to the front, in order, and counts them.
fn chain(edit points: [Point], start: Point, end: Point) -> Size {
  var outside: Size = 0
  for at in 0..points.size {
    if height(start, end, points[at]) > 0 {
      points.swap(outside, at)
      outside += 1
    }
  }

  scan.sort_and_scan(edit points[..outside], start, end)
}
