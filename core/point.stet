// Points, and the exact tests on them that the rest of the package shares.

import cpu/simd512
import ./proofs/rules { turn }

pub data Point { x: i32, y: i32 }

// A point, or a record that has one. A hull can be found of either.
pub trait Located { point(self) -> Point }

pub Point is Located {
  inline fn point(self) -> Point { self }
}

// Orders points by x, and then by y, in one comparison.
pub inline fn rank<T: Located>(item: T) -> Int {
  claim result == Int(item.point().x) * (1 << 32) + item.point().y + (1 << 31)

  point = item.point()
  Int.wrap((u64(u32.wrap(point.x)) << 32) ^ u64(u32.wrap(point.y)) ^ 0x8000_0000)
}

// Points come in the order of their keys.
pub trait Order { key(self, point: Point) -> Int }

pub data ByRank {}
pub data ByY {}

pub ByRank is Order {
  inline fn key(self, point: Point) -> Int { rank(point) }
}

pub ByY is Order {
  inline fn key(self, point: Point) -> Int { point.y }
}

pub inline fn key<T: Located, O: Order>(item: T, order: O) -> Int { order.key(item.point()) }

// The least and the greatest key.
pub simd fn key_range<T: Located + Plain, O: Order + Plain>(points: [T], order: O) -> (Int, Int) {
  claim every point in points { result.0 <= key(point, order) <= result.1 }
  claim points.is_empty() or points.any(point => key(point, order) == result.0)
  claim points.is_empty() or points.any(point => key(point, order) == result.1)
  claim not points.is_empty() or result.0 > result.1

  simd512.enable()

  var low = Int.max_value(), high = Int.min_value()
  for at, point in points {
    invariant if at == 0 {
      low == Int.max_value() and high == Int.min_value()
    } else {
      points.any(item => key(item, order) == low) and points.any(item => key(item, order) == high)
    }

    (low, high) = (min(low, key(point, order)), max(high, key(point, order)))
  }

  (low, high)
}

// How far a point is outside the edge from start to end, times that edge's length. Corners run
// counterclockwise, so outside is to the right. The answer can need 65 bits.
pub inline fn height(start: Point, end: Point, point: Point) -> i128 {
  claim result == -turn(start, end, point)

  (up, across) = (Int(end.y) - start.y, Int(end.x) - start.x)
  (right, above) = (Int(point.x) - start.x, Int(point.y) - start.y)
  i128(up) * i128(right) - i128(across) * i128(above)
}

pub spec fn points_of<T: Located + Plain>(items: [T]) -> [Point] {
  opaque

  claim result.size == items.size
  claim every at in 0..items.size { result[at] == items[at].point() }

  items.map(item => item.point())
}

pub proof fn same_points<T: Located + Plain>(items: [T], others: [T]) {
  require is_permutation(items, others)
  claim is_permutation(points_of(items), points_of(others))
}
