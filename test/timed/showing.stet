// Checks that showing each layer keeps the speed of peeling by count. test/timed.sh runs it.

import outline { Point }
import random { Rng }
import ../../bench/artwork { Logo }
import ../../bench/inputs { Input }
import ../../bench/stopwatch { TooSlow }
import ../support/textbook { Mismatch, check }

// The aims are about four times and about three, and these leave a little for a busy machine.
const max_peels = 5
const max_hulls = 4

const max_rounds = 20

fn accept(edit points: [Point], layers: Size) -> Size {
  var shown = 0
  outline.peel_while(edit points, _ => {
    shown += 1
    shown <= layers
  })
}

fn time_on_copy(original: [Point], call: fn(edit [Point]) -> Size) -> Duration {
  var points = copy original
  (_, time) = stopwatch.time(() => call(edit points))
  time
}

// Compares the best times of several, since other work can only make a call slower.
fn expect_ratio(
  input: Str,
  original: [Point],
  max_ratio: Int,
  call: fn(edit [Point]) -> Size,
  baseline: fn(edit [Point]) -> Size,
) {
  var time = 24h, base = 24h
  for round in 0..max_rounds {
    time = min(time, time_on_copy(original, call))
    base = min(base, time_on_copy(original, baseline))
    if round > 0 and time <= base * max_ratio { return }
  }

  fail TooSlow { input, time, limit: base * max_ratio }
}

fn check_accepting(input: Str, original: [Point], layers: Size) {
  expect_ratio(
    "accepting {layers} layers of {input}",
    original,
    max_peels,
    (edit points) => accept(edit points, layers),
    (edit points) => outline.peel(edit points, layers),
  )
}

fn check_refusing(input: Str, original: [Point]) {
  expect_ratio(
    "refusing the first layer of {input}",
    original,
    max_hulls,
    (edit points) => accept(edit points, 0),
    (edit points) => outline.hull(edit points),
  )
}

fn check_circle() {
  (input, circle) = ("the circle", Input.traced.points(2_000_000))
  check(input, circle, 40)
  check(input, circle, 0)

  var points = copy circle, sizes = List<Size>()
  peeled = outline.peel_while(edit points, layer => {
    sizes.push(layer.size)
    sizes.size <= 40
  })

  if (sizes[0], peeled) != (18_664, 1_150_648) { fail Mismatch { input, what: "the counts" } }

  check_accepting(input, circle, 40)
  check_refusing(input, circle)
}

// Peeling ahead wastes the most at some depths, so these are drawn from all over the tens.
fn check_artwork(input: Str, points: [Point], edit rng: Rng) {
  check_refusing(input, points)
  for (fewest, most) in [(10, 19), (20, 39), (40, 99)] {
    check_accepting(input, points, rng.between(fewest, most))
  }
}

fn main() {
  var rng = random.new(5)
  for logo in Logo.all {
    scan = logo.on_page(3000, edit rng).scan()
    check_artwork("a scanned {logo.title}", scan, edit rng)
    check_artwork("a dusty scanned {logo.title}", scan + artwork.dust(3000, edit rng), edit rng)

    trace = logo.on_page(1_200_000, edit rng).trace(2_000_000)
    check_artwork("a traced {logo.title}", trace, edit rng)
    check_artwork(
      "a dusty traced {logo.title}",
      trace + artwork.dust(1_200_000, edit rng),
      edit rng,
    )
  }

  check_circle()
}
