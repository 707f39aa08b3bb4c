// Points, and the exact tests on them that the rest of the package shares.

pub data Point { x: i32, y: i32 }

// Orders points by x, and then by y, in one comparison.
pub inline fn rank(point: Point) -> Int {
  Int(point.x) * (1 << 32) + Int(u32.wrap(point.y) ^ 0x8000_0000)
}

// How far a point is outside the edge from start to end, times that edge's length. Corners run
// counterclockwise, so outside is to the right. The answer can need 65 bits.
pub inline fn height(start: Point, end: Point, point: Point) -> i128 {
  i128(Int(end.y) - start.y) * (Int(point.x) - start.x)
    - i128(Int(end.x) - start.x) * (Int(point.y) - start.y)
}

// The same as `height` if that fits an Int, since then whatever the products wrap by cancels out.
pub inline fn narrow_height(start: Point, end: Point, point: Point) -> Int {
  across = Int(end.x) - start.x
  up = Int(end.y) - start.y
  up * point.x -% across * point.y -% (up * start.x -% across * start.y)
}
