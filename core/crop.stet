// Rounds a rectangle's corner to a whole point. It's rounded outward, to a point that's on or
// beyond both of its sides, since cropping along the nearest points would cut into the artwork.
//
// Distances from the origin are multiplied by the direction's length, as they are in a rectangle.

import ./point { Point }
import ./rectangle { Direction }

// With more clear space than this, a rectangle is wider than the whole range of coordinates.
pub const max_space = F64(1 << 31)

// Clear space, in 256ths.
type Steps = Int where 0 <= it <= 1 << 39

// How far a side has to move to leave some clear space. It's never too little.
pub fn margin(direction: Direction, clear_space: F64) -> i128 {
  proved require -direction.x < direction.y <= direction.x, 0.0 <= clear_space <= max_space

  steps: Steps = (clear_space * 256.0).ceil().to_int() else panic("the clear space is in range")

  // The length is seldom whole, so it's scaled up to about 40 bits before it's rounded.
  scale = (1 << 40) / direction.x
  length = root_up(direction.dot(direction) * scale * scale)
  (i128(steps) * length + 256 * scale - 1) / (256 * scale)
}

// The square root, rounded up.
fn root_up(square: i128) -> Int {
  proved require 0 < square <= 1 << 82

  var low = 0, high = 1 << 41
  while high - low > 1 {
    middle = (low + high) / 2
    if i128(middle) * middle < square { low = middle } else { high = middle }
  }

  high
}

// Rounds the corner where two sides meet, or returns none if that point is out of range. The first
// side faces `way`, and the second faces to the left of that.
pub fn round_out(way: Direction, first: i128, second: i128) -> Point? {
  proved require way.x != 0 or way.y != 0, first.abs() <= 1 << 66, second.abs() <= 1 << 66

  norm = way.dot(way)
  (x, y) = (first * way.x - second * way.y, first * way.y + second * way.x)
  if x % norm == 0 and y % norm == 0 {
    return Point { x: try i32.of(x / norm), y: try i32.of(y / norm) }
  }

  // Taking the nearest point can lose half of |way.x| + |way.y|, so each side is first pushed out
  // by that. Whole points are at whole distances, so it can be pushed 7/8 less. This is in eighths.
  push = 4 * (way.x.abs() + way.y.abs()) - 7
  Point {
    x: try i32.of(nearest(8 * x + i128(push) * (way.x - way.y), 8 * norm)),
    y: try i32.of(nearest(8 * y + i128(push) * (way.x + way.y), 8 * norm)),
  }
}

fn nearest(numerator: i128, denominator: i128) -> i128 {
  proved require denominator > 0

  numerator.div_round(denominator, :half_even) else never
}
