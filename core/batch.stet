// Peels several layers at once, which lets them share most of the work.

import ./fence { Fence }
import ./finish
import ./point { Point }
import ./pool
import ./sweep

pub const max_layers = 64

// Below this, finding each hull afresh is as quick.
const min_points = 8192

// Moves a layer to the front for each of `sizes`, says there how many points each has, and returns
// their total. Once the points have run out, a layer has none.
pub fn peel(edit points: [Point], edit sizes: [Int]) -> Size {
  claim is_permutation(points, old points)

  var peeled: Size = 0, done: Size = 0
  for caution in [1, 4] {
    left = sizes.size - done
    if left < 2 or points.size - peeled < min_points { break }

    count = peel_outside_fence(edit points[peeled..], edit sizes[done..], caution * left)
    peeled += sizes[done..done + count].sum()
    done += count
  }

  for edit size in sizes[done..] {
    size = finish.sweep_and_finish(edit points[peeled..])
    peeled += size
  }

  peeled
}

// Sweeps aside the points that seem to be deeper than some layers, and peels the others for as long
// as that holds. Returns how many layers came off.
fn peel_outside_fence(edit points: [Point], edit sizes: [Int], depth: Size) -> Size {
  claim is_permutation(points, old points)

  var around_all = Fence.new(), candidates = points.size
  while candidates >= min_points {
    guess = fence.guess(points[..candidates], depth)
    if guess.posts().size < 3 or not around_all.take_in(guess) { break }

    // What's left is sampled more densely, which brings the next fence nearer to the surface.
    before = candidates
    candidates = sweep.sweep_inside(edit points[..candidates], guess.posts())
    if guess.is_dense or candidates > before / 8 { break }
  }

  // With no fence, the points may well be in line, and have no center to thin them around.
  posts = around_all.posts()
  if posts.is_empty() { return 0 }

  peeled = pool.peel(edit points[..candidates], finish.rough_center(posts), edit sizes)
  count_around(posts, points, sizes[..peeled])
}

// Counts the layers that enclose the posts, and so are right. Each layer encloses the next one.
fn count_around(posts: [Point], points: [Point], sizes: [Int]) -> Size {
  var end = sizes.sum()
  for number, size in reverse sizes {
    layer = points[end - size..end]
    if posts.all(post => finish.encloses(layer, post)) { return number + 1 }
    end -= size
  }

  0
}
