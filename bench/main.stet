// Times the package on ten million points.

import outline { Point }
import ./inputs { Input }

const size = 10_000_000
const rounds = 3
const title_width = 30
const cell_width = 22

// Times the best of a few runs, each on a fresh copy, and shows what the work counted.
fn timed(original: [Point], work: fn(edit [Point]) -> Int) -> Text {
  var best = 24h, count = 0
  for _ in 0..rounds {
    var points = copy original
    start = Clock.monotonic()
    count = work(edit points)
    best = min(best, Clock.monotonic() - start)
  }

  "{(best.float_seconds() * 1000.0).to_fixed(1)} ms ({count})".pad_start(cell_width)
}

fn tilt_in_degrees(edit points: [Point]) -> Int {
  rectangle = outline.tightest_rectangle(edit points) else panic("every input has points")
  rectangle.tilt().to_degrees().round().to_int() else panic("a tilt is finite")
}

fn main() {
  titles = ["hull (corners)", "5 layers (points)", "rectangle (tilt)"]
  Console.print("".pad_end(title_width) + titles.map(title => title.pad_start(cell_width)).join(""))
  for input in Input.all {
    original = input.points(size)
    hull = timed(original, (edit points) => outline.hull(edit points))
    layers = timed(original, (edit points) => outline.peel(edit points, 5))
    rectangle = timed(original, (edit points) => tilt_in_degrees(edit points))
    Console.print("{input.title.pad_end(title_width)}{hull}{layers}{rectangle}")
  }
}
