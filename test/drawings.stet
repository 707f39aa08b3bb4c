// Peels thousands of drawings, with odd variations on their order and their coordinates.

import outline { Point }
import random { Rng }
import ../bench/artwork
import ./support/textbook { check }

// Anything that a tracer or a caller might do to the order or the coordinates.
fn distort(edit points: List<Point>, edit rng: Rng) {
  left = points.map(point => point.x).min() else return
  bottom = points.map(point => point.y).min() else return
  match rng.below(8) {
    0 => points.reverse()
    1 => rng.shuffle(edit points)
    2 => points = points.flat_map(point => List.filled(1 + rng.below(2), point))
    3 => points.append(copy points)
    4 => for edit point in points {
      point = Point { x: point.x + i32(rng.below(4)), y: point.y + i32(rng.below(4)) }
    }
    5 => for edit point in points {
      point = Point {
        x: i32.max_value() - (point.x - left),
        y: i32.min_value() + (point.y - bottom),
      }
    }
    6 => for edit point in points { point.y /= 500 }
    else => for edit point in points { point = Point { x: point.x * 1500, y: point.y * 1500 } }
  }
}

fn main() {
  var rng = random.new(3)
  for number in 0..3000 {
    is_large = number % 20 == 0
    page = if is_large { [300, 20_000, 60_000, 1_000_000][rng.below(4)] } else { 2000 }
    drawing = artwork.small_drawing(page, edit rng)
    var points = if page == 300 {
      drawing.scan()
    } else {
      drawing.trace(if is_large { rng.between(8000, 60_000) } else { rng.between(50, 2500) })
    }

    if rng.below(2) == 0 { points.append(artwork.dust(page, edit rng)) }
    if rng.below(3) > 0 { distort(edit points, edit rng) }
    check("drawing {number}", points, rng.below(if is_large { 45 } else { 3 }))
  }
}
