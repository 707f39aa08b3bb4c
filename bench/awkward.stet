// Inputs that are unlike artwork, each aimed at something that a shortcut takes for granted.

import outline { Point }
import random { Rng }
import ./coordinates { nearest, point_at, polar }

const low = Int(i32.min_value())
const high = Int(i32.max_value())

pub type Awkward =
  | all_equal
  | three_places
  | upright_line
  | diagonal
  | nearly_in_line
  | strip
  | border_of_range
  | corners_of_range
  | crowded_center
  | stacked_ring
  | close_rings
  | spiral
  | rays
  | hyperbola
  | crowded_parabola
  | many_laps
  | there_and_back
  | jumpy_trace
  | at_reach

pub fn Awkward.points(self, size: Size, seed: Int = 1) -> List<Point> {
  var rng = random.new(seed)
  List.filled_by(size, at => @point(at, F64(at) / F64(size), edit rng))
}

fn Awkward.point(self, at: Size, progress: F64, edit rng: Rng) -> Point {
  (chance, anywhere) = (rng.float(), rng.between(low, high))
  match self {
    :all_equal => point_at(5, 5)
    :three_places => [point_at(0, 0), point_at(1000, 0), point_at(0, 1000)][rng.below(3)]
    :upright_line => point_at(low, anywhere)
    :diagonal => point_at(anywhere, anywhere)
    :nearly_in_line => point_at(anywhere, anywhere / 3 + rng.below(2))
    :strip => point_at(rng.below(3), anywhere)
    :border_of_range => {
      end = near_an_end(1, edit rng)
      if chance < 0.5 { point_at(end, anywhere) } else { point_at(anywhere, end) }
    }
    :corners_of_range => point_at(near_an_end(9000, edit rng), near_an_end(9000, edit rng))
    :crowded_center => polar(if at % 3 == 0 { 0.0 } else { 900.0 }, F64(rng.below(4)) / 4.0)
    :stacked_ring => polar(1e5, F64(rng.below(2000)) / 2000.0)
    :close_rings => polar(1e6 - F64(at / 3000), F64(at) / 3000.0)
    :spiral => polar(1e6 + 1000.0 * progress, 50.0 * progress)
    :rays => polar(3.0 * F64(at % 5000), 0.618 * F64(at / 5000))
    :hyperbola => nearest((2.0).pow(30.0 * chance), (2.0).pow(30.0 - 30.0 * chance))
    :crowded_parabola => {
      x = (2.0).pow(15.0 * chance.powi(3))
      nearest(x, x * x)
    }
    :many_laps => polar(1e9, (F64(at % 1024) + progress) / 1024.0)
    :there_and_back => polar(F64(high), (2.0 * progress - 1.0).abs())
    :jumpy_trace => polar(1e5, if at % 97 == 0 { chance } else { progress })
    :at_reach => polar(16_382.0 + 4.0 * chance, 300.0 * progress)
  }
}

fn near_an_end(within: Size, edit rng: Rng) -> Int {
  if rng.below(2) == 0 { low + rng.below(within) } else { high - rng.below(within) }
}
