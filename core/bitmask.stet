// Tests items in runs of 64, with a bit for each. A run's mask can then find the first that passed,
// or move all of those to the front of an array, keeping their order.

part proofs/bitmask

import masks

pub const run_size = 64

// Whether the items from `kept` to `end` now have the chosen ones first, up to `size`, and then the
// others, none of which has moved toward the front. The mask's bits count from `at`.
pub spec fn is_divided<T: Exact>(
  items: [T],
  before: [T],
  kept: Int,
  size: Int,
  end: Int,
  at: Int,
  mask: u64,
) -> Bool {
  0 <= kept <= size <= end <= items.size
    and items.size == before.size
    and (every k in 0..items.size { kept <= k < end or identical(items[k], before[k]) })
    and (every k in kept..end {
      any from in kept..end {
        identical(items[k], before[from]) and has_bit(mask, from - at) == (k < size)
      }
    })
    and every from in kept..end {
      has_bit(mask, from - at) or any k in from..end { identical(items[k], before[from]) }
    }
}

// Moves the items of the run at `at` that have a bit down to follow the first `kept`, and counts
// them all.
pub inline fn keep<T: Plain>(edit items: [T], kept: Size, at: Size, mask: u64) -> Size {
  spec end = min(at + run_size, old items.size)
  require kept <= at <= items.size
  proved require every k in 0..run_size { at + k < items.size or not has_bit(mask, k) }
  claim is_permutation(items, old items)
  claim kept <= result <= end
  claim is_divided(items, old items, kept, result, end, at, mask)

  var size = kept, left = mask
  spec var next = at
  if kept == at {
    // Those before the first gap are in place.
    size += (~mask).trailing_zeros()
    left &= mask +% 1
    spec next = size
    proof first_gap(mask)
  } else if mask == u64.max_value() and kept + run_size <= at {
    swap_runs(edit items[..at][kept..kept + run_size], edit items[at..at + run_size])
    proof runs_divide(items, old items, kept, at)
    return kept + run_size
  }

  prove is_divided(items, old items, kept, size, next, at, mask)
  while left != 0 {
    invariant kept <= size <= next and at <= next <= end
    invariant every k in 0..run_size { has_bit(left, k) == (at + k >= next and has_bit(mask, k)) }
    invariant is_permutation(items, old items)

    spec found = at + masks.first_set_bit(left)
    proof pass_over(items, old items, kept, size, next, found, at, mask)
    proof take_next(items, old items, kept, size, found, at, mask)
    spec next = found + 1
    items.swap(size, at + masks.first_set_bit(left))
    size += 1
    left = masks.clear_first_set_bit(left)
  }

  size
}

inline fn swap_runs<T: Plain>(edit a: [T], edit b: [T]) {
  require a.size == run_size, b.size == run_size
  claim identical(a, old b) and identical(b, old a)

  for k in 0..run_size { swap(edit a[k], edit b[k]) }
}

// Has a bit for each of the places from `at`, up to a run of them, that's below `end` and passes a
// test. The test may also be tried on earlier places.
pub inline fn of_run(at: Size, end: Size, test: fn(Size) -> Bool) -> u64 {
  require at < end
  claim every k in 0..run_size { has_bit(result, k) == (at + k < end and test(at + k)) }

  var mask: u64 = 0
  if end < 16 {
    for k in 0..end - at {
      invariant every bit in 0..run_size { has_bit(mask, bit) == (bit < k and test(at + bit)) }

      passes = test(at + k)
      proof set_bit_if(mask, k, passes)
      mask |= u64(passes) << k
    }

    return mask
  }

  if at + run_size <= end {
    for k in 0..run_size by 16 {
      invariant every bit in 0..run_size { has_bit(mask, bit) == (bit < k and test(at + bit)) }

      row = masks.bitmask_x16(lane => test(at + k + lane))
      proof add_row(mask, row, 0, k)
      mask |= u64(row) << k
    }

    return mask
  }

  for k in 0..end - at by 16 {
    invariant every bit in 0..run_size {
      has_bit(mask, bit) == (bit < k and at + bit < end and test(at + bit))
    }

    from = min(at + k, end - 16)
    row = masks.bitmask_x16(lane => test(from + lane))
    proof add_row(mask, row, at + k - from, k)
    mask |= (u64(row) >> (at + k - from)) <<% k
  }

  mask
}

// The first place from `at` that's below `end` and passes a test, or else `end`.
pub inline fn first_where(at: Size, end: Size, test: fn(Size) -> Bool) -> Size {
  claim result == end or (at <= result < end and test(result))
  claim every place in at..result { not test(place) }

  for from in at..end by run_size {
    invariant every place in at..min(from, end) { not test(place) }

    mask = of_run(from, end, test)
    prove every place in from..min(from + run_size, end) {
      has_bit(mask, place - from) == test(place)
    }

    if mask != 0 { return from + masks.first_set_bit(mask) }
  }

  end
}
