// Rows of sixteen short offsets, whose exact products take one instruction.

import ./point { Point }

pub const lanes = 16

// Offsets that are shorter than this each way can be subtracted in 16 bits, and a few of their
// products can be added in 32.
pub const reach = 1 << 14

// An offset, with x in the low half and y in the high one.
pub type Packed = i32
pub type Row = [i32; lanes]

// Whether offsets can be taken from a point. Nearer to the ends of the range, one that had wrapped
// could pass for a short one.
pub inline fn can_anchor(anchor: Point) -> Bool {
  max(Int(anchor.x).abs(), Int(anchor.y).abs()) <= i32.max_value() - reach
}

pub spec fn is_short(offset: Packed) -> Bool {
  -reach <= x_of(offset) < reach and -reach <= y_of(offset) < reach
}

// True of the difference between two short offsets, and so of an edge or its normal.
pub spec fn is_edge(offset: Packed) -> Bool {
  -2 * reach < x_of(offset) < 2 * reach and -2 * reach < y_of(offset) < 2 * reach
}

pub spec fn exact_dot(a: Packed, b: Packed) -> Int {
  Int(x_of(a)) * x_of(b) + Int(y_of(a)) * y_of(b)
}

pub spec fn exact_cross(a: Packed, b: Packed) -> Int {
  Int(x_of(a)) * y_of(b) - Int(y_of(a)) * x_of(b)
}

pub inline fn pack(x: i32, y: i32) -> Packed {
  claim x_of(result) == i16.wrap(x) and y_of(result) == i16.wrap(y)

  (x & 0xffff) | (y <<% 16)
}

pub inline fn x_of(offset: Packed) -> i32 { i16.wrap(offset) }

pub inline fn y_of(offset: Packed) -> i32 { offset >> 16 }

// Positive if b is to the left of a.
pub inline fn turn(a: Packed, b: Packed) -> i32 { x_of(a) * y_of(b) - y_of(a) * x_of(b) }

// The edge from start to end, turned to its right.
pub inline fn normal(start: Packed, end: Packed) -> Packed {
  claim if is_short(start) and is_short(end) {
    x_of(result) == y_of(end) - y_of(start) and y_of(result) == x_of(start) - x_of(end)
  }

  pack(y_of(end) - y_of(start), x_of(start) - x_of(end))
}

pub inline fn row_at(items: [i32], at: Size) -> Row {
  require at + lanes <= items.size
  claim every k in 0..lanes { result[k] == items[at + k] }

  row_of(k => items[at + k])
}

pub inline fn row_of(item: fn(Int) -> i32) -> Row {
  var row = [i32(0); lanes]
  for k in 0..lanes { row[k] = item(k) }
  row
}

pub inline fn dot(a: Row, b: Row) -> Row {
  claim every k in 0..lanes {
    if is_edge(a[k]) or is_edge(b[k]) { result[k] == exact_dot(a[k], b[k]) }
  }

  pair_sums(halves(a), halves(b))
}

// Positive where b is to the left of a.
pub inline fn cross(a: Row, b: Row) -> Row {
  claim every k in 0..lanes {
    if is_edge(b[k]) { result[k] == exact_cross(a[k], b[k]) }
  }

  right = halves(b)
  var turned = [i16(0); 2 * lanes]
  for k in 0..2 * lanes { turned[k] = right[k ^ 1] *% i16(1 - 2 * (k % 2)) }
  prove every k in 0..lanes {
    if is_edge(b[k]) {
      turned[2 * k] == y_of(b[k]) and turned[2 * k + 1] == -x_of(b[k])
    }
  }

  pair_sums(halves(a), turned)
}

pub inline fn minus(a: Row, b: Row) -> Row {
  claim every k in 0..lanes {
    if is_short(a[k]) and is_short(b[k]) {
      x_of(result[k]) == x_of(a[k]) - x_of(b[k]) and y_of(result[k]) == y_of(a[k]) - y_of(b[k])
    }
  }

  (left, right) = (halves(a), halves(b))
  joined(k => left[k] -% right[k])
}

pub inline fn turned_left(row: Row) -> Row {
  claim every k in 0..lanes {
    if is_edge(row[k]) {
      x_of(result[k]) == -y_of(row[k]) and y_of(result[k]) == x_of(row[k])
    }
  }

  parts = halves(row)
  joined(k => parts[k ^ 1] *% i16(2 * (k % 2) - 1))
}

inline fn joined(half: fn(Int) -> i16) -> Row {
  var parts = [i16(0); 2 * lanes]
  for k in 0..2 * lanes { parts[k] = half(k) }
  row_of(k => pack(parts[2 * k], parts[2 * k + 1]))
}

// The instruction wraps, but only if all four numbers are -2^15, which no offset or edge is.
inline fn pair_sums(a: [i16; 2 * lanes], b: [i16; 2 * lanes]) -> Row {
  claim every k in 0..lanes {
    if max(max(a[2 * k], a[2 * k + 1]), max(b[2 * k], b[2 * k + 1])) > i16.min_value() {
      result[k] == Int(a[2 * k]) * b[2 * k] + Int(a[2 * k + 1]) * b[2 * k + 1]
    }
  }

  row_of(k => i32(a[2 * k]) * b[2 * k] +% i32(a[2 * k + 1]) * b[2 * k + 1])
}

inline fn halves(row: Row) -> [i16; 2 * lanes] {
  claim every k in 0..lanes {
    result[2 * k] == x_of(row[k]) and result[2 * k + 1] == y_of(row[k])
  }

  var parts = [i16(0); 2 * lanes]
  for k in 0..2 * lanes { parts[k] = i16.wrap(row[k / 2] >> (16 * (k % 2))) }
  parts
}
