// Peels dusty logos and odd variations on them through the built package, and compares every layer
// with a textbook monotone chain's. Only inputs this large fill the pool and wear out its lists.

import outline { Point }
import random { Rng }
import ../bench/artwork { Logo }

data Mismatch { input: Text, what: Text }

fn in_order(points: [Point]) -> List<Point> {
  var ordered = copy points
  ordered.sort_by_int(point => Int(point.x) * (1 << 32) + (Int(point.y) + (1 << 31)))
  ordered
}

fn turns_left(a: Point, b: Point, c: Point) -> Bool {
  (i128(b.x) - a.x) * (i128(c.y) - a.y) > (i128(b.y) - a.y) * (i128(c.x) - a.x)
}

// The positions of half of the hull of points that are in order, without its last corner.
fn half_hull(points: [Point], is_upper: Bool) -> List<Size> {
  var corners = List<Size>()
  for k in 0..points.size {
    at = if is_upper { points.size - 1 - k } else { k }
    while corners.size >= 2
        and not turns_left(
          points[corners[corners.size - 2]],
          points[corners[corners.size - 1]],
          points[at],
        ) {
      _ = corners.pop()
    }

    corners.push(at)
  }

  _ = corners.pop()
  corners
}

// Takes the hull out of points that are in order.
fn take_layer(edit points: List<Point>) -> List<Point> {
  if points.is_empty() { return [] }
  corners: List<Size> = if points[0] == points[points.size - 1] {
    [0]
  } else {
    half_hull(points, false) + half_hull(points, true)
  }

  layer = corners.map(at => points[at])

  var is_taken = List.filled(points.size, false), size: Size = 0
  for at in corners { is_taken[at] = true }
  for at in 0..points.size {
    points[size] = points[at]
    size += Int(not is_taken[at])
  }

  points.truncate(size)
  layer
}

fn check(input: Str, original: [Point], layers: Size) {
  var rest = in_order(original)
  expected = List.filled_by(layers, _ => take_layer(edit rest))

  var points = copy original
  peeled = outline.peel(edit points, layers)
  if points[..peeled] != expected.flatten() { fail Mismatch { input, what: "a layer" } }
  if in_order(points[peeled..]) != rest { fail Mismatch { input, what: "the rest" } }

  next = take_layer(edit rest)
  corners = outline.hull(edit points[peeled..])
  if points[peeled..peeled + corners] != next {
    fail Mismatch { input, what: "the hull of the rest" }
  }

  var shown = List<List<Point>>()
  points = copy original
  accepted = outline.peel_while(edit points, layer => {
    shown.push(copy layer)
    shown.size <= layers
  })

  if accepted != peeled
      or shown != (expected + [next]).filter(layer => not layer.is_empty())
      or points[..peeled + next.size] != shown.flatten()
      or in_order(points[peeled + next.size..]) != rest {
    fail Mismatch { input, what: "peel_while" }
  }
}

// Anything that a tracer or a caller might do to the order or the coordinates.
fn distort(edit points: List<Point>, edit rng: Rng) {
  match rng.below(8) {
    0 => points.reverse()
    1 => rng.shuffle(edit points)
    2 => points = points.flat_map(point => List.filled(1 + rng.below(2), point))
    3 => points.append(copy points)
    4 => for edit point in points {
      point = Point { x: point.x + i32(rng.below(4)), y: point.y + i32(rng.below(4)) }
    }
    5 => for edit point in points {
      point = Point { x: i32.max_value() - 9 - point.x, y: i32.min_value() + 9 + point.y }
    }
    6 => for edit point in points { point.y /= 500 }
    else => for edit point in points { point = Point { x: point.x * 1500, y: point.y * 1500 } }
  }
}

fn main() {
  var rng = random.new(2)
  check(
    "the largest traced badge",
    Logo.badge.on_page(1_200_000, edit rng).trace(2_200_000) + artwork.dust(1_200_000, edit rng),
    40,
  )
  for logo in Logo.all {
    check(
      "scanned {logo.name}",
      logo.on_page(1000, edit rng).scan() + artwork.dust(1000, edit rng),
      40,
    )
    check(
      "traced {logo.name}",
      logo.on_page(150_000, edit rng).trace(250_000) + artwork.dust(150_000, edit rng),
      70,
    )
  }

  for number in 0..3000 {
    is_large = number % 20 == 0
    page = if is_large { [300, 20_000, 60_000, 1_000_000][rng.below(4)] } else { 2000 }
    drawing = artwork.small_drawing(page, edit rng)
    var points = if page == 300 {
      drawing.scan()
    } else {
      drawing.trace(if is_large { rng.between(8000, 60_000) } else { rng.between(50, 2500) })
    }

    if rng.below(2) == 0 { points.append(artwork.dust(page, edit rng)) }
    if rng.below(3) > 0 { distort(edit points, edit rng) }
    check("drawing {number}", points, rng.below(if is_large { 45 } else { 3 }))
  }
}
