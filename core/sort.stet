// Sorts points in place. The library's sort_unstable would do too, but its claim that no item is
// lost can't be proved for points.

import ./logs { bits, eighths }
import ./point { Located, rank }
import ./reorder

// Up to this size, insertion is quicker than dividing.
const max_insertion_size = 12

pub spec fn is_sorted<T: Located + Plain>(points: [T]) -> Bool {
  every later in 0..points.size {
    every earlier in 0..later { rank(points[earlier]) <= rank(points[later]) }
  }
}

// This is quicksort, except after a split that was uneven. The next one then halves the range of
// the ranks, which can only happen 64 times, so no input takes quadratic time.
pub fn by_rank<T: Located + Plain>(edit points: [T], was_uneven: Bool = false) {
  decreases levels(points, was_uneven)
  claim is_permutation(points, old points)
  claim is_sorted(points)
  claim terminates

  if points.size <= max_insertion_size { return insert_each(edit points) }
  pivot = if was_uneven {
    (low, high) = point.rank_range(points)
    if low == high { return }
    Int((i128(low) + high).floor_div(2))
  } else {
    sampled_median(points)
  }

  lower = gather_up_to(edit points, pivot)
  is_uneven = min(lower, points.size - lower) < points.size / 8

  proof parts_are_shallower(points, old points, lower, pivot, was_uneven)
  spec before = points

  // allow(deep-input): each level takes off an eighth, or leads to a range that's halved
  by_rank(edit points[..lower], is_uneven)
  spec halfway = points
  by_rank(edit points[lower..], is_uneven)
  proof reorder.in_part(halfway, before, 0, lower)
  proof reorder.in_part(points, halfway, lower, points.size)
  proof permutation_all(points[..lower], before[..lower], item => rank(item) <= pivot)
  proof permutation_all(points[lower..], before[lower..], item => rank(item) > pivot)
}

inline fn sampled_median<T: Located + Plain>(points: [T]) -> Int {
  quarter = points.size / 4
  (a, b, c) = (rank(points[quarter]), rank(points[2 * quarter]), rank(points[3 * quarter]))
  max(min(a, b), min(max(a, b), c))
}

// Moves the points whose rank is at most the pivot to the front, and counts them.
inline fn gather_up_to<T: Located + Plain>(edit points: [T], pivot: Int) -> Size {
  claim is_permutation(points, old points)
  claim result <= points.size
  claim every at in 0..points.size { (rank(points[at]) <= pivot) == (at < result) }

  var size: Size = 0
  for at in 0..points.size {
    // Of the points so far, the first `size` are the lower ones.
    invariant every done in 0..at { (rank(points[done]) <= pivot) == (done < size) }

    is_lower = rank(points[at]) <= pivot
    points.swap(size, at)
    size += Int(is_lower)
  }

  size
}

fn insert_each<T: Located + Plain>(edit points: [T]) {
  claim is_permutation(points, old points)
  claim is_sorted(points)

  for next in 1..points.size {
    for at in reverse 0..next {
      invariant is_permutation(points, old points)
      invariant every later in 0..next + 1 {
        every earlier in 0..later { later == at or rank(points[earlier]) <= rank(points[later]) }
      }

      if rank(points[at]) <= rank(points[at + 1]) { break }
      points.swap(at, at + 1)
    }
  }
}

// The most levels of dividing that are still to come. A level takes off an eighth, or halves the
// range of the ranks, or leads to one that does.
spec fn levels<T: Located + Plain>(points: [T], was_uneven: Bool) -> Int {
  claim result >= 1

  1 + eighths(points.size) + 2 * bits(spread(points)) + Int(not was_uneven)
}

spec fn spread<T: Located + Plain>(points: [T]) -> Int {
  (low, high) = point.rank_range(points)
  high - low
}

pub proof fn levels_are_few<T: Located + Plain>(points: [T]) {
  claim levels(points, false) <= 16 * bits(points.size) + 130

  logs.eighths_are_few(points.size)
  logs.bits_below(spread(points), 64)
}

proof fn parts_are_shallower<T: Located + Plain>(
  points: [T],
  before: [T],
  lower: Int,
  pivot: Int,
  was_uneven: Bool,
) {
  spec is_uneven = min(lower, points.size - lower) < points.size / 8
  spec (low, high) = (point.rank_range(before).0, point.rank_range(before).1)

  require is_permutation(points, before), 0 <= lower <= points.size
  require 8 <= points.size <= Size.max_items()
  require every at in 0..points.size { (rank(points[at]) <= pivot) == (at < lower) }
  require not was_uneven or (low < high and pivot == (low + high).floor_div(2))

  claim levels(points[..lower], is_uneven) < levels(before, was_uneven)
  claim levels(points[lower..], is_uneven) < levels(before, was_uneven)

  permutation_all(points, before, item => low <= rank(item) <= high)
  most = if was_uneven { (high - low) / 2 } else { high - low }
  largest = if is_uneven { points.size } else { points.size - points.size / 8 }
  part_is_shallower(points[..lower], low, low + most, largest)
  part_is_shallower(points[lower..], high - most, high, largest)
}

proof fn part_is_shallower<T: Located + Plain>(points: [T], low: Int, high: Int, largest: Int) {
  require points.size <= largest <= Size.max_items(), low <= high
  require every item in points { low <= rank(item) <= high }
  claim eighths(points.size) <= eighths(largest) and bits(spread(points)) <= bits(high - low)

  logs.eighths_grow(points.size, largest)
  logs.bits_grow(spread(points), high - low)
}
