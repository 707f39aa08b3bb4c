// Sorts points in place. The library's sort_unstable would do too, but its claim that no item is
// lost can't be proved for points.

import ./point { Located, Order, key }
import ./proofs/logs { bits, eighths }
import ./proofs/reorder

// Up to this size, insertion is quicker than dividing.
const max_insertion_size = 12

pub spec fn is_sorted<T: Located + Plain, O: Order + Plain>(points: [T], order: O) -> Bool {
  every later in 0..points.size {
    every earlier in 0..later { key(points[earlier], order) <= key(points[later], order) }
  }
}

// This is quicksort, except after a split that was uneven. The next one then halves the range of
// the keys, which can only happen 64 times, so no input takes quadratic time.
pub fn by_key<T: Located + Plain, O: Order + Plain>(
  edit points: [T],
  order: O,
  was_uneven: Bool = false,
) {
  decreases levels(points, order, was_uneven)
  claim is_permutation(points, old points)
  claim is_sorted(points, order)
  claim terminates

  if points.size <= max_insertion_size { return insert_each(edit points, order) }
  pivot = if was_uneven {
    (low, high) = point.key_range(points, order)
    if low == high { return }
    Int((i128(low) + high).floor_div(2))
  } else {
    sampled_median(points, order)
  }

  lower = gather_up_to(edit points, order, pivot)
  is_uneven = min(lower, points.size - lower) < points.size / 8

  proof parts_are_shallower(points, old points, order, lower, pivot, was_uneven)
  spec before = points

  // allow(deep-input): each level takes off an eighth, or leads to a range that's halved
  by_key(edit points[..lower], order, is_uneven)
  spec halfway = points
  by_key(edit points[lower..], order, is_uneven)
  proof reorder.in_part(halfway, before, 0, lower)
  proof reorder.in_part(points, halfway, lower, points.size)
  proof permutation_all(points[..lower], before[..lower], item => key(item, order) <= pivot)
  proof permutation_all(points[lower..], before[lower..], item => key(item, order) > pivot)
}

inline fn sampled_median<T: Located + Plain, O: Order + Plain>(points: [T], order: O) -> Int {
  quarter = points.size / 4
  (a, b, c) =
    (key(points[quarter], order), key(points[2 * quarter], order), key(points[3 * quarter], order))
  max(min(a, b), min(max(a, b), c))
}

// Moves the points whose key is at most the pivot to the front, and counts them.
inline fn gather_up_to<T: Located + Plain, O: Order + Plain>(
  edit points: [T],
  order: O,
  pivot: Int,
) -> Size {
  claim is_permutation(points, old points)
  claim result <= points.size
  claim every at in 0..points.size { (key(points[at], order) <= pivot) == (at < result) }

  var size: Size = 0
  for at in 0..points.size {
    // Of the points so far, the first `size` are the lower ones.
    invariant every done in 0..at { (key(points[done], order) <= pivot) == (done < size) }

    is_lower = key(points[at], order) <= pivot
    points.swap(size, at)
    size += Int(is_lower)
  }

  size
}

fn insert_each<T: Located + Plain, O: Order + Plain>(edit points: [T], order: O) {
  claim is_permutation(points, old points)
  claim is_sorted(points, order)

  for next in 1..points.size {
    for at in reverse 0..next {
      invariant is_permutation(points, old points)
      invariant every later in 0..next + 1 {
        every earlier in 0..later {
          later == at or key(points[earlier], order) <= key(points[later], order)
        }
      }

      if key(points[at], order) <= key(points[at + 1], order) { break }
      points.swap(at, at + 1)
    }
  }
}

// The most levels of dividing that are still to come. A level takes off an eighth, or halves the
// range of the keys, or leads to one that does.
spec fn levels<T: Located + Plain, O: Order + Plain>(
  points: [T],
  order: O,
  was_uneven: Bool,
) -> Int {
  claim result >= 1

  1 + eighths(points.size) + 2 * bits(spread(points, order)) + Int(not was_uneven)
}

spec fn spread<T: Located + Plain, O: Order + Plain>(points: [T], order: O) -> Int {
  (low, high) = point.key_range(points, order)
  high - low
}

// Nothing calls this. It proves the limit that README.md gives for the depth of sorting.
pub proof fn levels_are_few<T: Located + Plain, O: Order + Plain>(points: [T], order: O) {
  claim levels(points, order, false) <= 16 * bits(points.size) + 130

  logs.eighths_are_few(points.size)
  logs.bits_below(spread(points, order), 64)
}

proof fn parts_are_shallower<T: Located + Plain, O: Order + Plain>(
  points: [T],
  before: [T],
  order: O,
  lower: Int,
  pivot: Int,
  was_uneven: Bool,
) {
  spec is_uneven = min(lower, points.size - lower) < points.size / 8
  spec (low, high) = (point.key_range(before, order).0, point.key_range(before, order).1)

  require is_permutation(points, before), 0 <= lower <= points.size
  require 8 <= points.size <= Size.max_items()
  require every at in 0..points.size { (key(points[at], order) <= pivot) == (at < lower) }
  require not was_uneven or (low < high and pivot == (low + high).floor_div(2))

  claim levels(points[..lower], order, is_uneven) < levels(before, order, was_uneven)
  claim levels(points[lower..], order, is_uneven) < levels(before, order, was_uneven)

  permutation_all(points, before, item => low <= key(item, order) <= high)
  most = if was_uneven { (high - low) / 2 } else { high - low }
  largest = if is_uneven { points.size } else { points.size - points.size / 8 }
  part_is_shallower(points[..lower], order, low, low + most, largest)
  part_is_shallower(points[lower..], order, high - most, high, largest)
}

proof fn part_is_shallower<T: Located + Plain, O: Order + Plain>(
  points: [T],
  order: O,
  low: Int,
  high: Int,
  largest: Int,
) {
  require points.size <= largest <= Size.max_items(), low <= high
  require every item in points { low <= key(item, order) <= high }
  claim eighths(points.size) <= eighths(largest) and bits(spread(points, order)) <= bits(high - low)

  logs.eighths_grow(points.size, largest)
  logs.bits_grow(spread(points, order), high - low)
}
