// Why a counting sort loses nothing: each item is dealt to a place of its own.

part of circle

spec fn low_digits(points: [Point], center: Point) -> [Int] {
  opaque

  claim result.size == points.size and are_digits(result)
  claim every at in 0..points.size { result[at] == angle_of(points[at], center) % digit_count }

  points.map(point => Int(angle_of(point, center) % digit_count))
}

spec fn cards_of(points: [Point], center: Point) -> [Card] {
  opaque

  require points.size <= i32.max_value()
  claim result.size == points.size
  claim every at, point in points {
    result[at] == Slot.card(i32(at), angle_of(point, center) >> digit_bits)
  }

  range_list(0, points.size)
    .map(at => Slot.card(i32(at), angle_of(points[at], center) >> digit_bits))
}

spec fn high_digits(items: [Card]) -> [Int] {
  opaque

  claim result.size == items.size and are_digits(result)
  claim every at in 0..items.size { result[at] == items[at].high_digit() % digit_count }

  items.map(item => Int(item.high_digit() % digit_count))
}

spec fn are_digits(digits: [Int]) -> Bool {
  every digit in digits { 0 <= digit < digit_count }
}

spec fn are_counts(counts: [u32], digits: [Int], done: Int) -> Bool {
  counts.size == digit_count
    and 0 <= done <= digits.size
    and every digit in 0..digit_count { counts[digit] == digits[..done].count_of(digit) }
}

spec fn count_below(digits: [Int], limit: Int) -> Int { digits.count(digit => digit < limit) }

// Where an item goes: after those with lower digits, and the earlier ones with its own.
spec fn place_of(digits: [Int], at: Int) -> Int {
  opaque

  require 0 <= at < digits.size

  count_below(digits, digits[at]) + digits[..at].count_of(digits[at])
}

// The first `done` items are in their places, and `next` has the next place for each digit.
spec fn is_dealt<T: Exact>(out: [T], next: [u32], items: [T], digits: [Int], done: Int) -> Bool {
  opaque
  0 <= done <= items.size
    and out.size == items.size
    and digits.size == items.size
    and next.size == digit_count
    and (every digit in 0..digit_count {
      next[digit] == count_below(digits, digit) + digits[..done].count_of(digit)
    })
    and every at in 0..done {
      0 <= place_of(digits, at) < out.size and identical(out[place_of(digits, at)], items[at])
    }
}

proof fn count_one(counts: [u32], digits: [Int], done: Int) {
  require are_counts(counts, digits, done),
    are_digits(digits),
    done < digits.size <= u32.max_value()
  claim counts[digits[done]] <= done
  claim are_counts(
    counts.with_item_at(digits[done], u32(counts[digits[done]] + 1)),
    digits,
    done + 1,
  )
}

proof fn place_is_in_bucket(digits: [Int], at: Int) {
  require 0 <= at < digits.size
  claim count_below(digits, digits[at])
    <= place_of(digits, at)
    < count_below(digits, digits[at] + 1)
  claim 0 <= place_of(digits, at) < digits.size
}

proof fn places_differ(digits: [Int], first: Int, second: Int) {
  require 0 <= first < second < digits.size
  claim place_of(digits, first) != place_of(digits, second)

  place_is_in_bucket(digits, second)
  if digits[first] == digits[second] {
    count_of_concat(digits[..first], digits[first..second], digits[first])
  }
}

proof fn deal_one<T: Exact>(out: [T], next: [u32], items: [T], digits: [Int], done: Int) {
  require is_dealt(out, next, items, digits, done), are_digits(digits)
  require done < items.size <= u32.max_value()

  spec digit = digits[done]
  claim next[digit] < out.size
  claim is_dealt(
    out.with_item_at(next[digit], items[done]),
    next.with_item_at(digit, u32(next[digit] + 1)),
    items,
    digits,
    done + 1,
  )

  place_is_in_bucket(digits, done)
  prove every at in 0..done { place_of(digits, at) != next[digit] } by {
    places_differ(digits, at, done)
  }
}

proof fn all_dealt<T: Exact>(out: [T], next: [u32], items: [T], digits: [Int]) {
  require is_dealt(out, next, items, digits, items.size)
  claim is_permutation(out, items)

  spec places = range_list(0, items.size).map(at => place_of(digits, at))
  prove every second in 0..items.size {
    every first in 0..second { places[first] != places[second] }
  } by {
    places_differ(digits, first, second)
  }

  scattered(out, items, places)
}

// If each item is at a place of its own in a list of the same size, that's a permutation of them.
proof fn scattered<T: Exact>(out: [T], items: [T], places: [Int]) {
  require out.size == items.size, places.size == items.size
  require every at, place in places { 0 <= place < out.size and identical(out[place], items[at]) }
  require every second in 0..places.size {
    every first in 0..second { places[first] != places[second] }
  }

  decreases items.size
  claim is_permutation(out, items)

  if items.size == 0 { return }
  last = items.size - 1
  gap = places[last]
  rest = places[..last].map(place => if place == last { gap } else { place })
  swapped = out.with_item_at(gap, out[last]).with_item_at(last, out[gap])
  scattered(swapped[..last], items[..last], rest)
}

proof fn same_counts(counts: [u32], items: [Card], dealt: [Card]) {
  require is_permutation(dealt, items), are_counts(counts, high_digits(items), items.size)
  claim are_counts(counts, high_digits(dealt), dealt.size)
}
