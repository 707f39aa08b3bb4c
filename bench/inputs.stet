// Large inputs, from the kindest to the worst.

import outline { Point }
import random
import ./coordinates { polar }

pub table Input | title: Str {
  square        | "scattered in a square"
  disc          | "scattered in a disc"
  wide_disc     | "a disc that spans all of i32"
  logo          | "a slanted bar, row by row"
  traced        | "a traced circle, in order"
  ring          | "a ring that spans all of i32"
  line          | "all on one line"
  lopsided      | "made to partition badly"
}

pub fn Input.points(self, size: Size, seed: Int = 1) -> List<Point> {
  var rng = random.new(seed)
  List.filled_by(size, at => {
    match self {
      :square => Point { x: i32(rng.below(1_000_000)), y: i32(rng.below(1_000_000)) }
      :disc => polar(1e6 * rng.float().sqrt(), rng.float())
      :wide_disc => polar(F64(i32.max_value()) * rng.float().sqrt(), rng.float())
      :logo => Point { x: i32(at % 4000 + at / 12_000), y: i32(at / 4000) }
      :traced => polar(1e6, F64(at) / F64(size))
      :ring => polar(F64(i32.max_value()), rng.float())
      :line => on_line(i32(rng.below(1_000_000)))
      :lopsided => on_parabola(if at < 16 { 1 << at } else { rng.between(1, 16) })
    }
  })
}

fn on_line(x: i32) -> Point { Point { x, y: 3 * x } }

fn on_parabola(x: Int) -> Point { Point { x: i32(x), y: i32(x * x) } }
