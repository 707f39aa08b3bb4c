// The steps that divide a run, and the bits that describe it.

part of bitmask

pub proof fn add_row(mask: u64, row: u16, skipped: Int, at: Int) {
  require 0 <= skipped < 16, 0 <= at < run_size
  claim every bit in 0..run_size {
    has_bit(mask | ((u64(row) >> skipped) <<% at), bit)
      == (has_bit(mask, bit) or (bit >= at and has_bit(row, bit - at + skipped)))
  }
}

proof fn first_gap(mask: u64) {
  spec gap = (~mask).trailing_zeros()
  claim every k in 0..gap { has_bit(mask, k) }
  claim every k in 0..run_size {
    has_bit(mask & (mask +% 1), k) == (k >= gap and has_bit(mask, k))
  }
}

proof fn pass_over<T: Exact>(
  items: [T],
  before: [T],
  kept: Int,
  size: Int,
  end: Int,
  later: Int,
  at: Int,
  mask: u64,
) {
  require is_divided(items, before, kept, size, end, at, mask), end <= later <= items.size
  require every k in end..later { not has_bit(mask, k - at) }
  claim is_divided(items, before, kept, size, later, at, mask)
}

proof fn take_next<T: Exact>(
  items: [T],
  before: [T],
  kept: Int,
  size: Int,
  end: Int,
  at: Int,
  mask: u64,
) {
  require is_divided(items, before, kept, size, end, at, mask),
    end < items.size,
    has_bit(mask, end - at)

  spec swapped = items.with_item_at(size, items[end]).with_item_at(end, items[size])
  claim is_divided(swapped, before, kept, size + 1, end + 1, at, mask)
}

proof fn runs_divide<T: Exact>(items: [T], before: [T], kept: Int, at: Int) {
  require 0 <= kept, kept + run_size <= at, at + run_size <= before.size, items.size == before.size
  require identical(items[kept..kept + run_size], before[at..at + run_size])
  require identical(items[at..at + run_size], before[kept..kept + run_size])
  require every k in 0..items.size {
    kept <= k < kept + run_size or at <= k < at + run_size or identical(items[k], before[k])
  }

  claim is_divided(items, before, kept, kept + run_size, at + run_size, at, u64.max_value())
  claim is_permutation(items, before)

  (front, middle, back) = (before[..kept], before[kept + run_size..at], before[at + run_size..])
  (first, second) = (before[kept..kept + run_size], before[at..at + run_size])
  prove identical(items, front + second + middle + first + back)
}
