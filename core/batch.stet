// Peels several layers at once, which lets them share most of the work.

import ./finish
import ./point { Point }
import ./pool

pub const max_layers = 64

// Below this, finding each hull afresh is as quick.
const min_points = 8192

// Moves a layer to the front for each of `sizes`, says there how many points each has, and returns
// their total. Once the points have run out, a layer has none.
pub fn peel(edit points: [Point], edit sizes: [Int]) -> Size {
  var done: Size = 0
  if points.size >= min_points and sizes.size > 1 {
    center = finish.rough_center(points)
    done = pool.peel(edit points, [], center, edit sizes)
  }

  var peeled: Size = sizes[..done].sum()
  for edit size in sizes[done..] {
    size = finish.sweep_and_finish(edit points[peeled..])
    peeled += size
  }

  peeled
}
