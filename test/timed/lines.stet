// Checks the answers and the time for peeling long lines. test/timed.sh runs it.

import outline { Point }
import random { Rng }
import ../../bench/coordinates { point_at }
import ../../bench/stopwatch
import ../support/textbook { Mismatch }

// This many points take a tenth of a second or so, and would take minutes in quadratic time.
const size = 320_000
const time_limit = 2s

// Peels some layers by count, and then one by one. `all` is every layer that the points have.
fn check(input: Str, original: [Point], layers: Size, all: [List<Point>]) {
  expected = all.first_items(layers).flatten()
  var points = copy original
  peeled = stopwatch.hold_to(time_limit, input, () => outline.peel(edit points, layers))
  if points[..peeled] != expected { fail Mismatch { input, what: "a layer" } }

  var shown = List<List<Point>>()
  points = copy original
  accepted = stopwatch.hold_to(
    time_limit,
    "{input}, one by one",
    () => outline.peel_while(edit points, layer => {
      shown.push(copy layer)
      shown.size <= layers
    }),
  )

  if accepted != peeled
      or shown != all.first_items(layers + 1)
      or not points.starts_with(shown.flatten()) {
    fail Mismatch { input, what: "peel_while" }
  }
}

fn check_known_lines() {
  row = List.filled_by(size, k => point_at(k, 0))
  var layers: List<List<Point>> =
    List.filled_by(size / 2, k => [point_at(k, 0), point_at(size - 1 - k, 0)])
  check("a long line", row, size, layers)

  with_speck = row + [point_at(5, 9)]
  layers[0].push(point_at(5, 9))
  for count in [3, size] { check("a line that's left over", with_speck, count, layers) }

  copies = List.filled(size, point_at(7, -3))
  check("equal points", copies, 300_000, List.filled(size, List.filled(1, point_at(7, -3))))
}

// The textbook's layers until one has no area. Each later one is the ends of what's left.
fn plain_layers(points: [Point]) -> List<List<Point>> {
  var rest = textbook.in_order(points), layers = List<List<Point>>()
  while not (layers.last() is some(last) and last.size <= 2) {
    layers.push(textbook.take_layer(edit rest))
  }

  var low = 0, high = rest.size - 1
  while low <= high {
    ends: List<Point> = if rest[low] == rest[high] { [rest[low]] } else { [rest[low], rest[high]] }
    (low, high) = (low + 1, high + 1 - ends.size)
    layers.push(ends)
  }

  layers
}

// Points at some of the evenly spaced places on a line, which may reach across most of the range.
fn draw_line(places: Size, edit rng: Rng) -> List<Point> {
  longest = i32.max_value() / places
  (across, up) = (rng.between(1, longest), rng.between(-longest, longest))
  (x, y) = [(across, 0), (0, across), (across, up), (across, up)][rng.below(4)]
  List.filled_by(size - rng.below(4), _ => {
    place = 2 * rng.below(places) - places
    point_at(place * x, place * y)
  })
}

fn check_drawn_lines() {
  var rng = random.new(6)
  for number in 0..20 {
    var points = draw_line([1 << 30, size, 1000, 3, 1][number % 5], edit rng)
    for _ in 0..[0, 0, 1, 40][rng.below(4)] {
      points.push(point_at(rng.between(-(1 << 30), 1 << 30), rng.between(-(1 << 30), 1 << 30)))
    }

    if number % 3 > 0 { points = textbook.in_order(points) }
    if number % 3 > 1 { points.reverse() }
    layers = if number % 2 == 0 { points.size } else { rng.below(size / 2) }
    check("drawn line {number}", points, layers, plain_layers(points))
  }
}

fn main() {
  check_drawn_lines()
  check_known_lines()
}
