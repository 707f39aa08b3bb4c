// Checks the answers and the time for inputs that are unlike artwork. test/optimized.sh runs it.

import outline
import ../../bench/awkward as inputs { Awkward }
import ../../bench/stopwatch
import ../support/textbook { check }

// These are on each side of where sweeping starts, and of each change of room.
const sizes = [8191, 8192, 16_384, 16_385, 131_072, 131_073]

// A batch takes from 2 to 64 layers.
const depths = [2, 9, 66]

// This many points take a tenth of a second or so, and would take minutes in quadratic time.
const timed_size = 2_000_000
const time_limit = 10s

fn main() {
  for input in Awkward.all {
    for size in sizes {
      for layers in depths {
        check("{layers} layers of {size} in {input.name}", input.points(size, layers), layers)
      }
    }

    var points = input.points(timed_size)
    _ = stopwatch.hold_to(time_limit, input.name, () => {
      corners = outline.hull(edit points)
      outline.tightest_rectangle(edit points[..corners])
    })
  }
}
