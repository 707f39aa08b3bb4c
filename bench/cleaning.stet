// Times the cleaning of five million points that are aimed at making it slow. Given a number of
// seconds, it fails if one takes longer.

import outline { Point }
import random
import ./dust { Dust }
import ./stopwatch { TooSlow }

const size = 5_000_000
const rounds = 3
const title_width = 42

data WrongAnswer { input: Text }

// Times the best of a few runs, each on a fresh copy.
fn timed(input: Dust, original: [Point], marks: [Point]) -> Duration {
  var best = 24h
  for _ in 0..rounds {
    var points = copy original
    (found, time) = stopwatch.time(() => outline.clean(edit points, input.gap, 1000, marks))
    best = min(best, time)

    specks = if input.is_artwork { 0 } else { size }
    if found.specks != specks or (found.corners > 0) != input.is_artwork {
      fail WrongAnswer { input: input.title }
    }
  }

  best
}

// Marks that have to be searched, but save nothing. They run up beside the points, on their left.
fn idle_marks(points: [Point], gap: Int) -> List<Point> {
  top = points.max_by(point => point.y)?.y else panic("every input has points")
  List.filled_by(100, k => Point { x: i32(-gap - 1), y: i32(Int(top) * k / 100) })
}

fn in_seconds(time: Duration) -> Text { "{time.float_seconds().to_fixed(1)} s" }

fn main() {
  Console.print("{"".pad_end(title_width)}{"as given".pad_end(10)}shuffled, with 100 marks")
  var rng = random.new(1), slowest = 0s
  for input in Dust.all {
    var points = input.points(size)
    plain = timed(input, points, [])
    rng.shuffle(edit points)
    hard = timed(input, points, idle_marks(points, input.gap))

    slowest = max(slowest, max(plain, hard))
    times = "{in_seconds(plain).pad_end(10)}{in_seconds(hard)}"
    Console.print("{input.title.pad_end(title_width)}{times}")
  }

  if Env.args() is [arg] {
    limit = Duration.from_seconds(arg.to_int() else panic("a limit is a whole number"))
    if slowest > limit {
      fail TooSlow { input: "the slowest above", time: slowest, limit }
    }
  }
}
