// Logarithms, for claims about how deep a recursion goes.

// How many times a number can be halved before it's 0, which is its count of binary digits.
pub spec fn bits(number: Int) -> Int {
  decreases number
  claim result >= 0

  if number <= 0 { 0 } else { 1 + bits(number / 2) }
}

// How many times a size can lose an eighth.
pub spec fn eighths(size: Int) -> Int {
  decreases size
  claim result >= 0

  if size < 8 { 0 } else { 1 + eighths(size - size / 8) }
}

// How many times a limit can lose a quarter.
pub spec fn quarters(limit: Int) -> Int {
  decreases limit
  claim result >= 0

  if limit < 4 { 0 } else { 1 + quarters(limit / 4 * 3) }
}

pub proof fn bits_grow(less: Int, more: Int) {
  require less <= more
  decreases more
  claim bits(less) <= bits(more)

  if less > 0 { bits_grow(less / 2, more / 2) }
}

pub proof fn eighths_grow(less: Int, more: Int) {
  require less <= more
  decreases more
  claim eighths(less) <= eighths(more)

  if less >= 8 { eighths_grow(less - less / 8, more - more / 8) }
}

pub proof fn quarters_grow(less: Int, more: Int) {
  require less <= more
  decreases more
  claim quarters(less) <= quarters(more)

  if less >= 4 { quarters_grow(less / 4 * 3, more / 4 * 3) }
}

// Losing a quarter three times at least halves a limit.
pub proof fn quarters_are_few(limit: Int) {
  decreases limit
  claim quarters(limit) <= 3 * bits(limit)

  if limit >= 4 {
    once = limit / 4 * 3
    twice = once / 4 * 3
    quarters_grow(twice / 4 * 3, limit / 2)
    quarters_are_few(limit / 2)
  }
}

pub proof fn bits_below(number: Int, width: Int) {
  require 0 <= width <= 64, number < 1 << width
  decreases width
  claim bits(number) <= width

  if number > 0 { bits_below(number / 2, width - 1) }
}

// Losing an eighth 16 times at least halves a size.
pub proof fn eighths_are_few(size: Int) {
  decreases size
  claim eighths(size) <= 16 * bits(size)

  if size >= 8 {
    eighths_down_to(size, max(size / 2, 7), 16)
    eighths_are_few(size / 2)
  }
}

proof fn eighths_down_to(size: Int, goal: Int, times: Int) {
  require times >= 0, goal >= 7, size <= goal + times * ((goal + 1) / 8)
  decreases times
  claim eighths(size) <= times + eighths(goal)

  if size <= goal {
    eighths_grow(size, goal)
  } else {
    eighths_down_to(size - size / 8, goal, times - 1)
  }
}
