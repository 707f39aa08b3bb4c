// Compares every layer that the built package peels with a textbook monotone chain's, and the
// specks that it finds with a flood fill's.

import outline { Point }

pub data Mismatch { input: Text, what: Text }

pub fn in_order(points: [Point]) -> List<Point> {
  var ordered = copy points
  ordered.sort_by_int(point => Int(point.x) * (1 << 32) + (Int(point.y) + (1 << 31)))
  ordered
}

pub fn turns_left(a: Point, b: Point, c: Point) -> Bool {
  (i128(b.x) - a.x) * (i128(c.y) - a.y) > (i128(b.y) - a.y) * (i128(c.x) - a.x)
}

// The positions of half of the hull of points that are in order, without its last corner.
fn half_hull(points: [Point], is_upper: Bool) -> List<Size> {
  var corners = List<Size>()
  for k in 0..points.size {
    at = if is_upper { points.size - 1 - k } else { k }
    while corners.size >= 2
        and not turns_left(
          points[corners[corners.size - 2]],
          points[corners[corners.size - 1]],
          points[at],
        ) {
      _ = corners.pop()
    }

    corners.push(at)
  }

  _ = corners.pop()
  corners
}

// Takes the hull out of points that are in order.
pub fn take_layer(edit points: List<Point>) -> List<Point> {
  if points.is_empty() { return [] }
  corners: List<Size> = if points[0] == points[points.size - 1] {
    [0]
  } else {
    half_hull(points, false) + half_hull(points, true)
  }

  layer = corners.map(at => points[at])

  var is_taken = List.filled(points.size, false), size: Size = 0
  for at in corners { is_taken[at] = true }
  for at in 0..points.size {
    points[size] = points[at]
    size += Int(not is_taken[at])
  }

  points.truncate(size)
  layer
}

pub fn check(input: Str, original: [Point], layers: Size) {
  var rest = in_order(original)
  expected = List.filled_by(layers, _ => take_layer(edit rest))

  var points = copy original
  peeled = outline.peel(edit points, layers)
  if points[..peeled] != expected.flatten() { fail Mismatch { input, what: "a layer" } }
  if in_order(points[peeled..]) != rest { fail Mismatch { input, what: "the rest" } }

  next = take_layer(edit rest)
  corners = outline.hull(edit points[peeled..])
  if points[peeled..peeled + corners] != next {
    fail Mismatch { input, what: "the hull of the rest" }
  }

  var shown = List<List<Point>>()
  points = copy original
  accepted = outline.peel_while(edit points, layer => {
    shown.push(copy layer)
    shown.size <= layers
  })

  if accepted != peeled
      or shown != (expected + [next]).filter(layer => not layer.is_empty())
      or points[..peeled + next.size] != shown.flatten()
      or in_order(points[peeled + next.size..]) != rest {
    fail Mismatch { input, what: "peel_while" }
  }
}

// Looks up every place that's within the gap of each point, so it's only for narrow gaps.
fn flood_specks(points: [Point], gap: Int, speck_size: Int, marks: [Point]) -> Set<Point> {
  var unseen = Set.of(points), specks = Set<Point>()
  for first in points {
    if not unseen.swap_remove(first) { continue }
    var piece: List<Point> = [first], done = 0
    while done < piece.size {
      member = piece[done]
      for x in member.x - gap..=member.x + gap {
        for y in member.y - gap..=member.y + gap {
          near = Point { x: i32(x), y: i32(y) }
          if unseen.swap_remove(near) { piece.push(near) }
        }
      }

      done += 1
    }

    if piece.size <= speck_size and not marks.any(mark => is_near(mark, piece, gap)) {
      specks.extend(piece)
    }
  }

  specks
}

fn is_near(mark: Point, piece: [Point], gap: Int) -> Bool {
  piece.any(point => (point.x - mark.x).abs() <= gap and (point.y - mark.y).abs() <= gap)
}

pub fn check_cleaning(input: Str, original: [Point], gap: Int, speck_size: Int, marks: [Point]) {
  specks = flood_specks(original, gap, speck_size, marks)
  var points = copy original
  found = outline.clean(edit points, gap, speck_size, marks)
  if in_order(points[..found.specks]) != in_order(original.filter(point => specks.has(point))) {
    fail Mismatch { input, what: "the specks" }
  }

  var artwork = in_order(original.filter(point => not specks.has(point)))
  if in_order(points[found.specks..]) != artwork { fail Mismatch { input, what: "the artwork" } }
  if points[found.specks..][..found.corners] != take_layer(edit artwork) {
    fail Mismatch { input, what: "the artwork's hull" }
  }
}
