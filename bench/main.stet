// Times the package on ten million points. Given a smaller size, it times as many sets of that size
// as make up a million points.

import outline { Point }
import ./inputs { Input }
import ./stopwatch

const default_size = 10_000_000
const rounds = 3
const title_width = 30
const cell_width = 22

// Times the best of a few runs, each on a fresh copy, and shows what the work last counted.
fn timed(originals: [List<Point>], work: fn(edit [Point]) -> Int) -> Text {
  var best = 24h, count = 0
  for _ in 0..rounds {
    var sets = copy originals
    (_, time) = stopwatch.time(() => {
      for edit points in sets { count = work(edit points) }
    })

    best = min(best, time)
  }

  "{(best.float_seconds() * 1000.0).to_fixed(1)} ms ({count})".pad_start(cell_width)
}

fn tilt_in_degrees(edit points: [Point]) -> Int {
  rectangle = outline.tightest_rectangle(edit points) else panic("every input has points")
  rectangle.tilt().to_degrees().round().to_int() else panic("a tilt is finite")
}

fn main() {
  size = if Env.args() is [arg] {
    arg.to_int() else panic("a size is a number")
  } else {
    default_size
  }

  titles = ["hull (corners)", "5 layers (points)", "rectangle (tilt)"]
  Console.print("".pad_end(title_width) + titles.map(title => title.pad_start(cell_width)).join(""))
  for input in Input.all {
    originals = List.filled_by(max(1, 1_000_000 / size), k => input.points(size, 1 + k))
    hull = timed(originals, (edit points) => outline.hull(edit points))
    layers = timed(originals, (edit points) => outline.peel(edit points, 5))
    rectangle = timed(originals, (edit points) => tilt_in_degrees(edit points))
    Console.print("{input.title.pad_end(title_width)}{hull}{layers}{rectangle}")
  }
}
