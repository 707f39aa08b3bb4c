// Times the package on ten million points.

import outline { Point }
import ./inputs { Input }

const size = 10_000_000
const rounds = 3

// Times the best of a few runs, each on a fresh copy, and shows what the work counted.
fn timed(original: [Point], work: fn(edit [Point]) -> Int) -> Text {
  var best = 24h, count = 0
  for _ in 0..rounds {
    var points = copy original
    start = Clock.monotonic()
    count = work(edit points)
    best = min(best, Clock.monotonic() - start)
  }

  "{(best.float_seconds() * 1000.0).to_fixed(1)} ms ({count})".pad_start(22)
}

fn main() {
  Console.print("{"".pad_end(30)}{"hull (corners)".pad_start(22)}")
  for input in Input.all {
    original = input.points(size)
    Console.print(
      input.title.pad_end(30) + timed(original, (edit points) => outline.hull(edit points))
    )
  }
}
