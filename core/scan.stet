// The sorting method, which is Andrew's monotone chain with its stack kept in the array's front.

import ./point { Point, height, rank }
import ./sort

// Moves the hull's corners between start and end to the front, in order, and counts them. Start and
// end are corners of the same half of the hull, and all the points are outside the edge that joins
// them.
pub fn sort_and_scan(edit points: [Point], start: Point, end: Point) -> Size {
  claim is_permutation(points, old points)
  claim result <= points.size

  sort.by_rank(edit points)
  if rank(start) > rank(end) { points.reverse() }

  var corners: Size = 0
  for at in 0..points.size {
    corners = still_corners(start, points[..corners], points[at])
    points.swap(corners, at)
    corners += 1
  }

  still_corners(start, points[..corners], end)
}

// Counts the points of a chain that are still corners once it's extended to next.
inline fn still_corners(start: Point, chain: [Point], next: Point) -> Size {
  var size = chain.size
  while size > 0 {
    previous = if size > 1 { chain[size - 2] } else { start }
    if height(previous, next, chain[size - 1]) > 0 { break }
    size -= 1
  }

  size
}
