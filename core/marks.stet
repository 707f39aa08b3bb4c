// Moves marked items to the front of an array, keeping their order.

import masks

pub const run_size = 64

// Moves the items of the run at `at` that have a bit down to follow the first `kept`, and counts
// them all.
pub inline fn keep<T: Plain>(edit items: [T], kept: Size, at: Size, marks: u64) -> Size {
  require kept <= at <= items.size
  claim is_permutation(items, old items)

  var size = kept, left = marks
  if kept == at {
    // Those before the first gap are in place.
    size += (~marks).trailing_zeros()
    left &= marks +% 1
  } else if marks == u64.max_value() and kept + run_size <= at {
    swap_runs(edit items[..at][kept..kept + run_size], edit items[at..at + run_size])
    return kept + run_size
  }

  while left != 0 {
    items.swap(size, at + masks.first_set_bit(left))
    size += 1
    left = masks.clear_first_set_bit(left)
  }

  size
}

inline fn swap_runs<T: Plain>(edit a: [T], edit b: [T]) {
  require a.size == run_size, b.size == run_size

  for k in 0..run_size { swap(edit a[k], edit b[k]) }
}

// Has a bit for each of the places from `at`, up to a run of them, that's below `end` and passes a
// test. The test may also be tried on earlier places.
pub inline fn of_run(at: Size, end: Size, test: fn(Size) -> Bool) -> u64 {
  require at < end

  var marks: u64 = 0
  if end < 16 {
    for k in 0..end - at { marks |= u64(test(at + k)) << k }
    return marks
  }

  if at + run_size <= end {
    for k in 0..run_size by 16 {
      marks |= u64(masks.bitmask_x16(lane => test(at + k + lane))) << k
    }

    return marks
  }

  for k in 0..end - at by 16 {
    from = min(at + k, end - 16)
    marks |= (u64(masks.bitmask_x16(lane => test(from + lane))) >> (at + k - from)) <<% k
  }

  marks
}

// The first place from `at` that's below `end` and passes a test, or else `end`.
pub inline fn first_where(at: Size, end: Size, test: fn(Size) -> Bool) -> Size {
  for from in at..end by run_size {
    marks = of_run(from, end, test)
    if marks != 0 { return from + masks.first_set_bit(marks) }
  }

  end
}
