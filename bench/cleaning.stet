// Times the cleaning of five million points that are aimed at making it slow. Given a number of
// seconds, it fails if one takes longer.

import outline { Point }
import ./dust { Dust }

const size = 5_000_000
const rounds = 3

data WrongAnswer { input: Text }
data TooSlow { time: Duration, limit: Duration }

// Times the best of a few runs, each on a fresh copy.
fn timed(input: Dust, original: [Point], marks: [Point]) -> Duration {
  var best = 24h
  for _ in 0..rounds {
    var points = copy original
    start = Clock.monotonic()
    found = outline.clean(edit points, input.gap, 1000, marks)
    best = min(best, Clock.monotonic() - start)

    specks = if input.is_artwork { 0 } else { size }
    if found.specks != specks or (found.corners > 0) != input.is_artwork {
      fail WrongAnswer { input: input.title }
    }
  }

  best
}

fn in_seconds(time: Duration) -> Text { "{time.float_seconds().to_fixed(1)} s" }

fn main() {
  input = Dust.large_specks
  slowest = timed(input, input.points(size), [])
  Console.print("{input.title.pad_end(42)}{in_seconds(slowest)}")

  if Env.args() is [arg] {
    limit = Duration.from_seconds(arg.to_int() else panic("a limit is a whole number"))
    if slowest > limit { fail TooSlow { time: slowest, limit } }
  }
}
