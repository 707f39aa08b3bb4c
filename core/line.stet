// Peels points that are all on one line, where each layer is just the two ends of what's left.
//
// Such a line is sorted once and then folded, so that it runs first, last, second, second to last
// and so on. That puts every layer in its place.

part proofs/line

import ./point { ByRank, Point }
import ./sort
import ./proofs/chain { progress }
import ./proofs/cover
import ./proofs/polygon { starts_with_hull }
import ./proofs/rules { turn }

pub spec fn is_straight(points: [Point]) -> Bool {
  opaque

  any start: Point {
    any end: Point {
      start != end and every point in points { turn(start, end, point) == 0 }
    }
  }
}

// Whether each pair of points is the ends of the line that's left from there on.
pub spec fn is_folded(points: [Point]) -> Bool {
  opaque

  is_straight(points) and every pair in 0..points.size / 2 {
    every at in 2 * pair..points.size {
      precedes(points[2 * pair], points[at]) and precedes(points[at], points[2 * pair + 1])
    }
  }
}

pub fn fold(edit points: [Point]) {
  proved require is_straight(points)
  claim is_permutation(points, old points)
  claim is_folded(points)

  sort.by_key(edit points, ByRank {})
  spec sorted = points
  alternate_ends(edit points)
  proof sorted_folds(points, sorted, old points)
}

// How many points the first layer has. If its ends are equal, so are all the points.
pub fn first_layer(points: [Point]) -> Size {
  proved require is_folded(points)
  claim result <= points.size
  claim starts_with_hull(points, result) and is_folded(points[result..])

  size = if points.size >= 2 and points[0] != points[1] { 2 } else { min(points.size, 1) }
  proof ends_are_hull(points, size)
  proof rest_is_folded(points, size)
  size
}

// Reorders the points as if they were taken from the front and the back in turn.
fn alternate_ends(edit points: [Point]) {
  decreases points.size
  claim is_permutation(points, old points)
  claim alternates(points, old points)
  claim terminates

  if points.size <= 2 { return }

  // The first quarter and the last make the first half.
  quarter = (points.size + 1) / 4
  points[quarter..].rotate_right(quarter)

  // allow(deep-input): each level halves the points
  alternate_ends(edit points[..2 * quarter])
  alternate_ends(edit points[2 * quarter..])
}
