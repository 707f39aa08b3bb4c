// Rounds a rectangle's corner to a whole point. It's rounded outward, to a point that's on or
// beyond both of its sides, since cropping along the nearest points would cut into the artwork.
//
// Distances from the origin are multiplied by the direction's length, as they are in a rectangle.

part proofs/crop

import ./point { Point }
import ./rectangle { Direction }
import ./proofs/rules { Corner, Frame, Pixel, corner_of, is_at_most, is_under_two, pixel }

// With more clear space than this, a rectangle is wider than the whole range of coordinates.
pub const max_space = F64(1 << 31)

// Clear space, in 256ths.
pub type Steps = Int where 0 <= it <= 1 << 39

// How far a side is from the origin, in the direction that it faces.
pub type Reach = i128 where -(1 << 66) <= it <= 1 << 66

pub fn steps_in(clear_space: F64) -> Steps {
  proved require 0.0 <= clear_space <= max_space
  claim result == rules.in_steps(clear_space)
  claim if clear_space == 0.0 { result == 0 }

  (clear_space * 256.0).ceil().to_int() else panic("the clear space is in range")
}

// How far a side has to move to leave some clear space. It's never too little.
pub fn margin(direction: Direction, steps: Steps) -> i128 {
  proved require -direction.x < direction.y <= direction.x
  claim 0 <= result <= 1 << 65
  claim is_margin(result, direction.x, direction.y, steps)
  claim if steps == 0 { result == 0 }
  claim if direction.y == 0 and steps % 256 == 0 { result == steps / 256 * direction.x }

  // The length is seldom whole, so it's scaled up to about 40 bits before it's rounded.
  scale = (1 << 40) / direction.x
  proof scale_fits(direction.x, direction.y, scale)
  length = root_up(direction.dot(direction) * scale * scale)
  found = (i128(steps) * length + 256 * scale - 1) / (256 * scale)
  proof margin_fits(direction.x, direction.y, steps, scale, length, found)
  found
}

// The square root, rounded up.
fn root_up(square: i128) -> Int {
  proved require 0 < square <= 1 << 82
  claim 0 < result <= 1 << 41 and (result - 1) * (result - 1) < square <= result * result

  var low = 0, high = 1 << 41
  while high - low > 1 {
    decreases high - low

    // The root is above `low`, and no more than `high`.
    invariant 0 <= low < high <= 1 << 41 and low * low < square <= high * high

    middle = (low + high) / 2
    if i128(middle) * middle < square { low = middle } else { high = middle }
  }

  high
}

// Rounds the corner where two sides meet, or returns none if that point is out of range. The first
// side faces `way`, and the second faces to the left of that.
pub fn round_out(way: Direction, first: Reach, second: Reach) -> Point? {
  spec corner = Corner { x: way.x, y: way.y, first, second }
  proved require way.x != 0 or way.y != 0
  claim if result is some(point) { is_rounded(corner, pixel(point)) }
  claim if result is none { overflows(corner) }
  claim every point: Point {
    if corner.is_at(pixel(point)) { result == point }
  }

  (x, y) = wide_point(way, first, second)
  Point { x: try i32.of(x), y: try i32.of(y) }
}

fn wide_point(way: Direction, first: Reach, second: Reach) -> (i128, i128) {
  spec corner = Corner { x: way.x, y: way.y, first, second }
  proved require way.x != 0 or way.y != 0
  claim is_rounded(corner, Pixel { x: result.0, y: result.1 })
  claim every to: Pixel {
    if corner.is_at(to) { result.0 == to.x and result.1 == to.y }
  }

  norm = way.dot(way)
  (x, y) = (first * way.x - second * way.y, first * way.y + second * way.x)
  proof whole_stays(corner, x, y, norm)
  if x % norm == 0 and y % norm == 0 { return (x / norm, y / norm) }

  // Taking the nearest point can lose half of |way.x| + |way.y|, so each side is first pushed out
  // by that. Whole points are at whole distances, so it can be pushed 7/8 less. This is in eighths.
  push = 4 * (way.x.abs() + way.y.abs()) - 7
  (pushed_x, pushed_y) =
    (8 * x + i128(push) * (way.x - way.y), 8 * y + i128(push) * (way.x + way.y))
  found = (nearest(pushed_x, 8 * norm), nearest(pushed_y, 8 * norm))
  proof nearest_is_rounded(
    corner,
    norm,
    push,
    Pixel { x: found.0, y: found.1 },
    8 * norm * found.0 - pushed_x,
    8 * norm * found.1 - pushed_y,
  )
  found
}

fn nearest(numerator: i128, denominator: i128) -> i128 {
  proved require denominator > 0
  claim -denominator <= 2 * (result * denominator - numerator) <= denominator

  numerator.div_round(denominator, :half_even) else never
}
