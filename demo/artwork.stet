// Stands in for a tracer: a fish that was scanned at a slant, with dust on the glass.

import outline { Point }
import random

pub const width = 900
pub const height = 640
pub const dot_spacing = 5

// The fish's pupil is a few dots that touch nothing else, just as a speck is.
pub const pupil = Point { x: 602, y: 387 }

const slant_in_degrees = 17.0
const speck_count = 22

pub fn trace_logo() -> List<Point> {
  var points = List<Point>()
  (sin, cos) = (slant_in_degrees.to_radians().sin(), slant_in_degrees.to_radians().cos())
  for y in 0..height by dot_spacing {
    for x in 0..width by dot_spacing {
      (right, up) = (F64(x - width / 2), F64(y - height / 2))
      if is_fish(right * cos + up * sin, up * cos - right * sin) {
        points.push(Point { x: i32(x), y: i32(y) })
      }
    }
  }

  var rng = random.new(3)
  for _ in 0..speck_count {
    points.push(Point { x: i32(rng.between(20, width - 20)), y: i32(rng.between(20, height - 20)) })
  }

  points
}

fn is_fish(x: F64, y: F64) -> Bool {
  is_body = ((x - 50.0) / 190.0).hypot(y / 90.0) <= 1.0
  is_tail = x >= -240.0 + 0.5 * (90.0 - y.abs()) and y.abs() <= min(-0.75 * (x + 110.0), 90.0)
  is_eye = 5.0 < (x - 165.0).hypot(y - 20.0) <= 15.0
  is_gill = 92.0 <= (x - 190.0).hypot(y) <= 102.0 and y.abs() <= 55.0
  (is_body or is_tail) and not is_eye and not is_gill
}
