// Sorts points in place. The library's sort_unstable would do too, but its claim that no item is
// lost can't be proved for points.

import ./point { Located, rank }

// Up to this size, insertion is quicker than dividing.
const max_insertion_size = 12

// This is quicksort, except after a split that was uneven. The next one then halves the range of
// the ranks, which can only happen 64 times, so no input takes quadratic time.
pub fn by_rank<T: Located + Plain>(edit points: [T], was_uneven: Bool = false) {
  claim is_permutation(points, old points)

  if points.size <= max_insertion_size { return insert_each(edit points) }
  pivot = if was_uneven {
    (low, high) = rank_range(points)
    if low == high { return }
    Int((i128(low) + high).floor_div(2))
  } else {
    sampled_median(points)
  }

  lower = gather_up_to(edit points, pivot)
  is_uneven = min(lower, points.size - lower) < points.size / 8

  // allow(may-not-terminate): each level takes off an eighth, or leads to a range that's halved
  by_rank(edit points[..lower], is_uneven)
  by_rank(edit points[lower..], is_uneven)
}

inline fn sampled_median<T: Located + Plain>(points: [T]) -> Int {
  quarter = points.size / 4
  (a, b, c) = (rank(points[quarter]), rank(points[2 * quarter]), rank(points[3 * quarter]))
  max(min(a, b), min(max(a, b), c))
}

// Moves the points whose rank is at most the pivot to the front, and counts them.
inline fn gather_up_to<T: Located + Plain>(edit points: [T], pivot: Int) -> Size {
  claim is_permutation(points, old points)

  var size: Size = 0
  for at in 0..points.size {
    is_lower = rank(points[at]) <= pivot
    points.swap(size, at)
    size += Int(is_lower)
  }

  size
}

simd fn rank_range<T: Located + Plain>(points: [T]) -> (Int, Int) {
  var low = Int.max_value(), high = Int.min_value()
  for point in points {
    (low, high) = (min(low, rank(point)), max(high, rank(point)))
  }

  (low, high)
}

fn insert_each<T: Located + Plain>(edit points: [T]) {
  claim is_permutation(points, old points)

  for next in 1..points.size {
    for at in reverse 0..next {
      if rank(points[at]) <= rank(points[at + 1]) { break }
      points.swap(at, at + 1)
    }
  }
}
