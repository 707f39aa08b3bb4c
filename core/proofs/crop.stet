// Why a rounded corner is outside its sides, and less than 2 from the exact one.

part of crop

// This is at least the direction's length, and at most the root of 2 times that.
spec fn breadth(x: Int, y: Int) -> Int { x.abs() + y.abs() }

// Whether a move leaves the clear space, and is little more than 1 longer than that takes.
pub spec fn is_margin(margin: Int, x: Int, y: Int, steps: Int) -> Bool {
  opaque

  margin >= 0
    and steps * steps * (x * x + y * y) <= 256 * margin * 256 * margin
    and any moved: i128 {
      is_at_most(moved, max(steps - 1, 0), x * x + y * y)
        and 0 <= 256 * margin - moved <= 257 + 2 * breadth(x, y)
    }
}

// Whether a pixel is at the corner, or else is outside it and near where it was pushed to.
pub spec fn is_rounded(corner: Corner, to: Pixel) -> Bool {
  opaque

  (first, second) = (corner.past_first(to), corner.past_second(to))
  first >= 0
    and second >= 0
    and is_near_push(
      first,
      second,
      breadth(corner.x, corner.y),
      corner.x * corner.x + corner.y * corner.y,
    )
}

pub spec fn overflows(corner: Corner) -> Bool {
  opaque

  any to: Pixel { is_rounded(corner, to) and not to.is_in_range() }
}

spec fn is_near_push(first: Int, second: Int, wide: Int, norm: Int) -> Bool {
  opaque

  (along, across) = (8 * first - (4 * wide - 7), 8 * second - (4 * wide - 7))
  (first == 0 and second == 0) or along * along + across * across <= 32 * norm
}

proof fn scale_fits(x: Int, y: Int, scale: Int) {
  require -x < y <= x < 1 << 32, scale == (1 << 40) / x
  claim 1 <= scale <= 1 << 40 and 1 << 39 <= scale * x <= 1 << 40
  claim 0 < (x * x + y * y) * scale <= 1 << 82
  claim 0 < (x * x + y * y) * scale * scale <= 1 << 82

  prove 0 < x * x + y * y <= 2 * x * x
}

proof fn squares_in_order(a: Int, b: Int) {
  require 0 <= a <= b
  claim a * a <= b * b
}

proof fn roots_in_order(a: Int, b: Int) {
  require a * a < b * b, b >= 0
  claim a < b
}

proof fn margin_fits(x: Int, y: Int, steps: Int, scale: Int, length: Int, margin: Int) {
  spec norm = x * x + y * y

  require -x < y <= x < 1 << 32, 0 <= steps <= 1 << 39, scale >= 1, 1 << 39 <= scale * x
  require length > 0, (length - 1) * (length - 1) < norm * scale * scale <= length * length
  require margin == (steps * length + 256 * scale - 1) / (256 * scale)

  claim 0 <= margin <= 1 << 65
  claim is_margin(margin, x, y, steps)
  claim if steps == 0 { margin == 0 }
  claim if y == 0 and steps % 256 == 0 { margin == steps / 256 * x }

  prove 256 * (margin - 1) * scale < steps * length <= 256 * margin * scale
  prove margin >= 0
  wide = breadth(x, y)
  mul_monotonic(norm, wide * wide, scale * scale)
  roots_in_order(length - 1, wide * scale)

  prove steps * wide <= 1 << 72

  is_enough(256 * margin, steps, norm, scale, length)

  fewer = max(steps - 1, 0)
  moved = fewer * (length - 1) / scale
  prove 0 <= moved and moved * scale <= fewer * (length - 1) < (moved + 1) * scale
  is_too_little(moved, fewer, norm, scale, length - 1)
  prove steps <= wide * scale

  // Rounding the clear space costs up to `wide`, as does rounding the length, and the margin 256.
  prove 0 <= 256 * margin - moved <= 257 + 2 * wide

  if y == 0 and steps % 256 == 0 { prove length == x * scale }
}

proof fn is_enough(distance: Int, steps: Int, norm: Int, scale: Int, length: Int) {
  require steps >= 0,
    scale > 0,
    length >= 0,
    norm * scale * scale <= length * length,
    steps * length <= distance * scale
  claim steps * steps * norm <= distance * distance

  squares_in_order(steps * length, distance * scale)
}

proof fn is_too_little(distance: Int, steps: Int, norm: Int, scale: Int, length: Int) {
  require distance >= 0,
    scale > 0,
    length * length <= norm * scale * scale,
    distance * scale <= steps * length
  claim is_at_most(distance, steps, norm)

  squares_in_order(distance * scale, steps * length)
  mul_monotonic(length * length, norm * scale * scale, steps * steps)
}

proof fn cancels(a: Int, b: Int, factor: Int) {
  require factor > 0, a * factor <= b * factor
  claim a <= b
}

// The corner is at (x, y) over the norm.
proof fn whole_stays(corner: Corner, x: Int, y: Int, norm: Int) {
  require corner.x != 0 or corner.y != 0, norm == corner.x * corner.x + corner.y * corner.y
  require x == corner.first * corner.x - corner.second * corner.y,
    y == corner.first * corner.y + corner.second * corner.x
  claim norm > 0
  claim if x % norm == 0 and y % norm == 0 { corner.is_at(Pixel { x: x / norm, y: y / norm }) }
  claim every to: Pixel {
    if corner.is_at(to) {
      x % norm == 0 and y % norm == 0 and to.x == x / norm and to.y == y / norm
    }
  }

  prove every to: Pixel {
    if corner.is_at(to) { x == to.x * norm and y == to.y * norm }
  }

  if x % norm == 0 and y % norm == 0 {
    to = Pixel { x: x / norm, y: y / norm }
    prove corner.past_first(to) * norm == 0
    prove corner.past_second(to) * norm == 0
  }
}

// Rounding moved the pushed corner by (slip_x, slip_y), over 8 times the norm.
proof fn nearest_is_rounded(
  corner: Corner,
  norm: Int,
  push: Int,
  to: Pixel,
  slip_x: Int,
  slip_y: Int,
) {
  spec (x, y) = (corner.x, corner.y)

  require norm == x * x + y * y, norm > 0, push == 4 * breadth(x, y) - 7
  require slip_x == 8 * norm * to.x - 8 * (corner.first * x - corner.second * y) - push * (x - y)
  require slip_y == 8 * norm * to.y - 8 * (corner.first * y + corner.second * x) - push * (x + y)
  require slip_x.abs() <= 4 * norm, slip_y.abs() <= 4 * norm

  claim is_rounded(corner, to)

  (first, second) = (8 * corner.past_first(to) - push, 8 * corner.past_second(to) - push)
  slip_is_small(x, y, norm, slip_x, slip_y, first, second)
}

proof fn slip_is_small(
  x: Int,
  y: Int,
  norm: Int,
  slip_x: Int,
  slip_y: Int,
  first: Int,
  second: Int,
) {
  require norm == x * x + y * y, norm > 0, slip_x.abs() <= 4 * norm, slip_y.abs() <= 4 * norm
  require first * norm == x * slip_x + y * slip_y, second * norm == x * slip_y - y * slip_x
  claim first >= -4 * breadth(x, y) and second >= -4 * breadth(x, y)
  claim first * first + second * second <= 32 * norm

  // Each side loses at most half of the breadth.
  product_is_bounded(x, slip_x, 4 * norm)
  product_is_bounded(y, slip_y, 4 * norm)
  product_is_bounded(x, slip_y, 4 * norm)
  product_is_bounded(y, slip_x, 4 * norm)
  cancels(-4 * breadth(x, y), first, norm)
  cancels(-4 * breadth(x, y), second, norm)

  prove (first * norm) * (first * norm) + (second * norm) * (second * norm)
    == norm * (slip_x * slip_x + slip_y * slip_y)
  prove slip_x * slip_x <= 16 * norm * norm
  prove slip_y * slip_y <= 16 * norm * norm
}

proof fn product_is_bounded(a: Int, b: Int, most: Int) {
  require b.abs() <= most
  claim -a.abs() * most <= a * b <= a.abs() * most
}

pub proof fn keeps_the_rules(frame: Frame, margin: Int, steps: Int) {
  require frame.x > 0, is_margin(margin, frame.x, frame.y, steps)
  claim every at in 0..4 {
    every to: Pixel {
      if is_rounded(corner_of(frame, at).grown(margin), to) {
        corner_of(frame, at).rounds_to(to, steps)
      }
    }
  }

  claim every at in 0..4 {
    if overflows(corner_of(frame, at).grown(margin)) { frame.rounds_out_of_range(steps) }
  }

  // Each corner's direction is as long as the frame's, so one margin serves them all.
  corner_keeps_the_rules(corner_of(frame, 0), margin, steps)
  corner_keeps_the_rules(corner_of(frame, 1), margin, steps)
  corner_keeps_the_rules(corner_of(frame, 2), margin, steps)
  corner_keeps_the_rules(corner_of(frame, 3), margin, steps)
}

proof fn corner_keeps_the_rules(corner: Corner, margin: Int, steps: Int) {
  require corner.x != 0 or corner.y != 0, is_margin(margin, corner.x, corner.y, steps)
  claim every to: Pixel {
    if is_rounded(corner.grown(margin), to) { corner.rounds_to(to, steps) }
  }

  prove every to: Pixel {
    if is_rounded(corner.grown(margin), to) { corner.rounds_to(to, steps) }
  } by {
    rounds(corner, margin, steps, to)
  }
}

proof fn rounds(corner: Corner, margin: Int, steps: Int, to: Pixel) {
  require corner.x != 0 or corner.y != 0,
    is_margin(margin, corner.x, corner.y, steps),
    is_rounded(corner.grown(margin), to)
  claim corner.rounds_to(to, steps)

  (norm, wide) = (corner.x * corner.x + corner.y * corner.y, breadth(corner.x, corner.y))
  (first, second) = (corner.past_first(to), corner.past_second(to))

  // It's past each side by at least the margin, which leaves the clear space.
  squares_in_order(256 * margin, 256 * first)
  squares_in_order(256 * margin, 256 * second)

  (more_first, more_second) = (first - margin, second - margin)
  prove corner.grown(margin).past_first(to) == more_first
    and corner.grown(margin).past_second(to) == more_second

  prove every moved: i128 {
    if 0 <= 256 * margin - moved <= 257 + 2 * wide {
      is_under_two(256 * first - moved, 256 * second - moved, norm)
    }
  } by {
    errors_add_up(more_first, more_second, 256 * margin - moved, wide, norm)
  }
}

// The margin's excess, the push and the rounding come to less than 2.
proof fn errors_add_up(first: Int, second: Int, excess: Int, wide: Int, norm: Int) {
  spec push = 4 * wide - 7

  require 1 <= wide <= norm, wide * wide <= 2 * norm, 0 <= excess <= 257 + 2 * wide
  require is_near_push(first, second, wide, norm)

  claim is_under_two(256 * first + excess, 256 * second + excess, norm)

  if first == 0 and second == 0 { return }

  // Each side has gone less than the root of 3/4 too far, and rounding adds at most that of 1/2.
  pushed = excess + 32 * push
  prove pushed * pushed < 49_152 * norm by { squares_in_order(pushed.abs(), 130 * wide + 33) }
  square_of_sum(pushed, 32 * (8 * first - push))
  square_of_sum(pushed, 32 * (8 * second - push))
}

proof fn square_of_sum(a: Int, b: Int) { claim (a + b) * (a + b) <= 2 * a * a + 2 * b * b }
