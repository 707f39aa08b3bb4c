// Puts points roughly in the order that a tracer would give, by their angle around a center. Only
// speed depends on how well that goes.

part proofs/circle

import cpu/simd512
import ./homes
import ./point { Point }
import ./slot { Card, Slot }

const digit_bits = 10
const digit_count = 1 << digit_bits

// Angles are worked out for this many points at a time.
const chunk_size = 256

// A count or a position for each value of a digit.
type Tally = [u32; digit_count]

// This is a radix sort on two digits of the angle. It sorts the points' positions in the room, and
// then swaps the points into that order.
pub fn arrange(edit points: [Point], center: Point, edit room: [Slot]) {
  require points.size <= room.size, points.size <= i32.max_value()
  claim is_permutation(points, old points)
  claim never panics
  claim terminates

  spec items = cards_of(points, center)
  edit dealt = room[..points.size]
  var lows = [u32(0); digit_count], highs = [u32(0); digit_count]
  count_digits(points, center, edit lows, edit highs)
  counts_to_starts(edit lows, proof_only(low_digits(points, center)))
  deal_out(points, center, edit lows, edit dealt)

  proof same_counts(highs, items, dealt)
  counts_to_starts(edit highs, proof_only(high_digits(dealt)))
  proof permutation_all(
    dealt,
    items,
    item => 0 <= item.point_at() < items.size and item.home() == 0,
  )
  deal_homes(edit dealt, edit highs)
  homes.send(edit points, edit dealt, proof_only([]))
}

fn count_digits(points: [Point], center: Point, edit lows: Tally, edit highs: Tally) {
  spec all_lows = low_digits(points, center)
  spec all_highs = high_digits(cards_of(points, center))
  proved require points.size <= i32.max_value()
  proved require every digit in 0..digit_count { lows[digit] == 0 and highs[digit] == 0 }
  claim are_counts(lows, all_lows, points.size) and are_counts(highs, all_highs, points.size)

  var angles = [u32(0); chunk_size], from: Size = 0
  while from < points.size {
    invariant are_counts(lows, all_lows, from) and are_counts(highs, all_highs, from)

    count = min(points.size - from, chunk_size)
    find_angles(points[from..from + count], center, edit angles[..count])
    for k in 0..count {
      invariant are_counts(lows, all_lows, from + k) and are_counts(highs, all_highs, from + k)

      prove angles[k] == angle_of(points[from + k], center)
      proof count_one(highs, all_highs, from + k)
      lows[angles[k] % digit_count] += 1
      highs[(angles[k] >> digit_bits) % digit_count] += 1
    }

    from += count
  }
}

fn counts_to_starts(edit counts: Tally, digits: ProofOnly<List<Int>>) {
  proved require are_digits(digits) and digits.size <= i32.max_value()
  proved require are_counts(counts, digits, digits.size)
  claim every digit in 0..digit_count { counts[digit] == count_below(digits, digit) }

  var start: u32 = 0
  for digit in 0..digit_count {
    invariant start == count_below(digits, digit)

    (counts[digit], start) = (start, start + counts[digit])
  }
}

// Deals a card for each point, by the low digit.
fn deal_out(points: [Point], center: Point, edit next: Tally, edit room: [Card]) {
  spec items = cards_of(points, center)
  spec digits = low_digits(points, center)
  proved require room.size == points.size and points.size <= i32.max_value()
  proved require every digit in 0..digit_count { next[digit] == count_below(digits, digit) }
  claim is_permutation(room, items)

  var angles = [u32(0); chunk_size], from: Size = 0
  while from < points.size {
    invariant from <= points.size and is_dealt(room, next, items, digits, from)

    count = min(points.size - from, chunk_size)
    find_angles(points[from..from + count], center, edit angles[..count])
    for k in 0..count {
      angle = angles[k]
      proof deal_one(room, next, items, digits, from + k)
      edit at = next[angle % digit_count]
      room[at] = Slot.card(i32(from + k), angle >> digit_bits)
      at += 1
    }

    from += count
  }

  proof all_dealt(room, next, items, digits)
}

// Works out where each card would land if they were dealt by the high digit, and makes that its
// point's home. So the room starts with cards, and ends with moves.
fn deal_homes(edit room: [Slot], edit next: Tally) {
  spec digits = high_digits(old room)
  proved require room.size <= i32.max_value() and homes.are_in_range(room)
  proved require every digit in 0..digit_count { next[digit] == count_below(digits, digit) }
  claim homes.are_in_range(room)

  for k in 0..room.size {
    invariant homes.are_in_range(room)
      and every at, item in room { item.high_digit() == (old room)[at].high_digit() }
    invariant every digit in 0..digit_count {
      next[digit] == count_below(digits, digit) + digits[..k].count_of(digit)
    }

    proof place_is_in_bucket(digits, k)
    edit home = next[room[k].high_digit() % digit_count]
    room[room[k].point_at()].home() = i32(home)
    home += 1
  }
}

simd fn find_angles(points: [Point], center: Point, edit angles: [u32]) {
  require angles.size == points.size
  claim every at in 0..points.size { angles[at] == angle_of(points[at], center) }

  simd512.enable()

  for at in 0..points.size { angles[at] = angle_of(points[at], center) }
}

// An angle has two digits, and is measured along a diamond, counterclockwise from the left.
inline fn angle_of(point: Point, center: Point) -> u32 {
  // An offset of over 2^31 wraps, which only puts its point in the wrong place.
  (x, y) = (F32(point.x -% center.x), F32(point.y -% center.y))
  rightness = x / (x.abs() + y.abs() + 0.01)
  quarters = if y < 0.0 { 1.0 + rightness } else { 3.0 - rightness }
  quarter = F32(digit_count * digit_count / 4 - 1)
  u32((quarters * quarter).to_int_clamped(0, digit_count * digit_count - 1))
}
