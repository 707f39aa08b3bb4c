// Rows of sixteen short offsets, whose exact products take one instruction.

import ./point { Point }

pub const lanes = 16

// Offsets that are shorter than this each way can be subtracted in 16 bits, and a few of their
// products can be added in 32.
pub const reach = 1 << 14

// An offset, with x in the low half and y in the high one.
pub type Packed = i32
pub type Row = [i32; lanes]

// Whether offsets can be taken from a point. Nearer to the ends of the range, one that had wrapped
// could pass for a short one.
pub inline fn can_anchor(anchor: Point) -> Bool {
  max(Int(anchor.x).abs(), Int(anchor.y).abs()) <= i32.max_value() - reach
}

pub inline fn pack(x: i32, y: i32) -> Packed { (x & 0xffff) | (y <<% 16) }

pub inline fn x_of(offset: Packed) -> i32 { i16.wrap(offset) }

pub inline fn y_of(offset: Packed) -> i32 { offset >> 16 }

// Positive if b is to the left of a.
pub inline fn turn(a: Packed, b: Packed) -> i32 { x_of(a) * y_of(b) - y_of(a) * x_of(b) }

// The edge from start to end, turned to its right.
pub inline fn normal(start: Packed, end: Packed) -> Packed {
  pack(y_of(end) - y_of(start), x_of(start) - x_of(end))
}

pub inline fn row_at(items: [i32], at: Size) -> Row {
  require at + lanes <= items.size

  row_of(k => items[at + k])
}

pub inline fn row_of(item: fn(Int) -> i32) -> Row {
  var row = [i32(0); lanes]
  for k in 0..lanes { row[k] = item(k) }
  row
}

pub inline fn dot(a: Row, b: Row) -> Row { pair_sums(halves(a), halves(b)) }

// Positive where b is to the left of a.
pub inline fn cross(a: Row, b: Row) -> Row {
  right = halves(b)
  var turned = [i16(0); 2 * lanes]
  for k in 0..2 * lanes { turned[k] = right[k ^ 1] *% i16(1 - 2 * (k % 2)) }
  pair_sums(halves(a), turned)
}

pub inline fn minus(a: Row, b: Row) -> Row {
  (left, right) = (halves(a), halves(b))
  joined(k => left[k] -% right[k])
}

pub inline fn turned_left(row: Row) -> Row {
  parts = halves(row)
  joined(k => parts[k ^ 1] *% i16(2 * (k % 2) - 1))
}

inline fn joined(half: fn(Int) -> i16) -> Row {
  var parts = [i16(0); 2 * lanes]
  for k in 0..2 * lanes { parts[k] = half(k) }
  row_of(k => pack(parts[2 * k], parts[2 * k + 1]))
}

// The instruction wraps, but only if all four numbers are -2^15, which no offset or edge is.
inline fn pair_sums(a: [i16; 2 * lanes], b: [i16; 2 * lanes]) -> Row {
  row_of(k => i32(a[2 * k]) * b[2 * k] +% i32(a[2 * k + 1]) * b[2 * k + 1])
}

inline fn halves(row: Row) -> [i16; 2 * lanes] {
  var parts = [i16(0); 2 * lanes]
  for k in 0..2 * lanes { parts[k] = i16.wrap(row[k / 2] >> (16 * (k % 2))) }
  parts
}
