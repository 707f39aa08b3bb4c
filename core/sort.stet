// Sorts points in place. The library's sort_unstable would do too, but its claim that no item is
// lost can't be proved for points.

import ./point { Located, rank }

// Up to this size, insertion is quicker than dividing.
const max_insertion_size = 12

pub spec fn is_sorted<T: Located + Plain>(points: [T]) -> Bool {
  every later in 0..points.size {
    every earlier in 0..later { rank(points[earlier]) <= rank(points[later]) }
  }
}

// This is quicksort, except after a split that was uneven. The next one then halves the range of
// the ranks, which can only happen 64 times, so no input takes quadratic time.
pub fn by_rank<T: Located + Plain>(edit points: [T], was_uneven: Bool = false) {
  decreases 2 * points.size + Int(not was_uneven)
  claim is_permutation(points, old points)
  claim is_sorted(points)
  claim terminates

  if points.size <= max_insertion_size { return insert_each(edit points) }
  pivot = if was_uneven {
    (low, high) = point.rank_range(points)
    if low == high { return }
    Int((i128(low) + high).floor_div(2))
  } else {
    sampled_median(points)
  }

  lower = gather_up_to(edit points, pivot)
  is_uneven = min(lower, points.size - lower) < points.size / 8

  spec before = points

  // allow(deep-input): each level takes off an eighth, or leads to a range that's halved
  by_rank(edit points[..lower], is_uneven)
  by_rank(edit points[lower..], is_uneven)
  proof permutation_all(points[..lower], before[..lower], item => rank(item) <= pivot)
  proof permutation_all(points[lower..], before[lower..], item => rank(item) > pivot)
  prove every at in 0..points.size { (rank(points[at]) <= pivot) == (at < lower) }
}

inline fn sampled_median<T: Located + Plain>(points: [T]) -> Int {
  quarter = points.size / 4
  (a, b, c) = (rank(points[quarter]), rank(points[2 * quarter]), rank(points[3 * quarter]))
  max(min(a, b), min(max(a, b), c))
}

// Moves the points whose rank is at most the pivot to the front, and counts them.
inline fn gather_up_to<T: Located + Plain>(edit points: [T], pivot: Int) -> Size {
  claim is_permutation(points, old points)
  claim result <= points.size
  claim every at in 0..points.size { (rank(points[at]) <= pivot) == (at < result) }

  var size: Size = 0
  for at in 0..points.size {
    invariant size <= at and is_permutation(points, old points)
    invariant every done in 0..at { (rank(points[done]) <= pivot) == (done < size) }

    is_lower = rank(points[at]) <= pivot
    points.swap(size, at)
    size += Int(is_lower)
  }

  size
}

fn insert_each<T: Located + Plain>(edit points: [T]) {
  claim is_permutation(points, old points)
  claim is_sorted(points)

  for next in 1..points.size {
    invariant is_permutation(points, old points)
    invariant every later in 0..min(next, points.size) {
      every earlier in 0..later { rank(points[earlier]) <= rank(points[later]) }
    }

    for at in reverse 0..next {
      invariant is_permutation(points, old points)
      invariant every later in 0..next + 1 {
        every earlier in 0..later { later == at or rank(points[earlier]) <= rank(points[later]) }
      }

      if rank(points[at]) <= rank(points[at + 1]) { break }
      points.swap(at, at + 1)
    }
  }
}
