// Puts points roughly in the order that a tracer would give, by their angle around a center. Only
// speed depends on how well that goes.

import cpu/simd512
import ./point { Point, Tagged }

const digit_bits = 10
const digit_count = 1 << digit_bits

// This is a radix sort on two digits of the angle, which goes into the room and back.
pub fn arrange(edit points: [Point], center: Point, edit room: [Tagged]) {
  require points.size <= room.size, points.size <= u32.max_value()

  var lows = [u32(0); digit_count], highs = [u32(0); digit_count]
  each_angle(points, center, (_, angle) => {
    lows[angle % digit_count] += 1
    highs[(angle >> digit_bits) % digit_count] += 1
  })

  counts_to_starts(edit lows)
  counts_to_starts(edit highs)
  each_angle(points, center, (point, angle) => {
    edit at = lows[angle % digit_count]
    room[at] = Tagged { x: point.x, y: point.y, tag: angle >> digit_bits }
    at += 1
  })

  for item in room[..points.size] {
    edit at = highs[item.tag % digit_count]
    points[at] = Point { x: item.x, y: item.y }
    at += 1
  }
}

fn counts_to_starts(edit counts: [u32]) {
  var start: u32 = 0
  for edit count in counts { (count, start) = (start, start + count) }
}

inline fn each_angle(points: [Point], center: Point, visit: fn(Point, u32)) {
  var angles = [u32(0); 256]
  for some_points in points.chunks(angles.size) {
    find_angles(some_points, center, edit angles[..some_points.size])
    for at, point in some_points { visit(point, angles[at]) }
  }
}

// Each angle has two digits, and is measured along a diamond, counterclockwise from the left.
simd fn find_angles(points: [Point], center: Point, edit angles: [u32]) {
  require angles.size == points.size

  simd512.enable()

  quarter = F32(digit_count * digit_count / 4 - 1)
  for at in 0..points.size {
    // An offset of over 2^31 wraps, which only puts its point in the wrong place.
    (x, y) = (F32(points[at].x -% center.x), F32(points[at].y -% center.y))
    rightness = x / (x.abs() + y.abs() + 0.01)
    quarters = if y < 0.0 { 1.0 + rightness } else { 3.0 - rightness }
    angles[at] = u32((quarters * quarter).to_int_clamped(0, digit_count * digit_count - 1))
  }
}
