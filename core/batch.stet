// Peels several layers at once, which lets them share most of the work.

part proofs/batch

import ./fence { Fence }
import ./finish
import ./line
import ./point { Point, points_of }
import ./pool
import ./sweep
import ./proofs/cover { covers, is_within }
import ./proofs/layering { starts_with_layers }
import ./proofs/polygon { starts_with_hull }
import ./proofs/reorder
import ./proofs/rules { start_of }

pub const max_layers = 64

// Below this, finding each hull afresh is as quick.
const min_points = 8192

// Folding a line costs about as much as finding this many of its hulls.
const hulls_in_fold = 6

// How much work a batch may do. It ends once its layers have more than this many points, or once
// this many of them have each cost a whole hull.
pub data Budget { points: Size, hulls: Size }

// Starting a batch costs about as much as this many thin layers, or as peeling one point in this
// many.
const cheap_layers = 14
const cheap_share = 32

// The most layers and the budget for the next batch of a caller who may refuse any of them. It has
// accepted some layers, which have `peeled` of the points. The batch may cost about as much as
// those did, or as starting it does, so a refusal never wastes much.
pub fn plan_ahead(accepted: Size, peeled: Size, size: Size) -> (Size, Budget) {
  claim 0 < result.0 <= max_layers and result.1.hulls > 0

  // This peels just one layer. With room for only one, it would find a plain hull, which spoils the
  // order that the later batches rely on.
  if accepted == 0 { return (2, Budget { points: 0, hulls: 1 }) }

  budget = Budget { points: max(peeled, size / cheap_share), hulls: accepted }
  (min(accepted + cheap_layers, max_layers), budget)
}

// Moves layers to the front, at most one for each of `sizes`, and says there how many points each
// has. Returns how many layers came off, and their total. Once the points have run out, a layer has
// none.
//
// `is_folded` tells the next batch that what's left is a line whose layers are already in place.
pub fn peel(
  edit points: [Point],
  edit sizes: [Int],
  budget: Budget,
  edit is_folded: Bool,
) -> (Size, Size) {
  require sizes.size <= max_layers
  proved require not is_folded or line.is_folded(points)
  claim is_permutation(points, old points)
  claim result.0 <= sizes.size and result.1 <= points.size
  claim result.1 == sizes[..result.0].sum() and starts_with_layers(points, sizes[..result.0])
  claim result.0 == sizes.size or result.1 > budget.points or result.0 >= budget.hulls
  claim not is_folded or line.is_folded(points[result.1..])

  var peeled: Size = 0, done: Size = 0
  for caution in [1, 4] {
    invariant done <= sizes.size and peeled <= points.size and is_permutation(points, old points)
    invariant peeled == sizes[..done].sum() and starts_with_layers(points, sizes[..done])
    invariant not is_folded or line.is_folded(points[peeled..])

    left = sizes.size - done
    if is_folded or left < 2 or points.size - peeled < min_points { break }

    spec (before, earlier) = (points, sizes[..done])
    (count, size) = peel_outside_fence(
      edit points[peeled..],
      edit sizes[done..],
      caution * left,
      budget.points - peeled,
    )
    proof layering.follow_in_place(points, before, earlier, sizes[done..][..count])
    (peeled, done) = (peeled + size, done + count)
    if peeled > budget.points { return (done, peeled) }
  }

  end = min(done + budget.hulls, sizes.size)
  for number in done..end {
    invariant peeled <= points.size and is_permutation(points, old points)
    invariant peeled == sizes[..number].sum() and starts_with_layers(points, sizes[..number])
    invariant not is_folded or line.is_folded(points[peeled..])

    spec (before, earlier) = (points, sizes[..number])
    size = peel_one(edit points[peeled..], end - number, edit is_folded)
    sizes[number] = size
    proof layering.one(points[peeled..], size)
    proof layering.follow_in_place(points, before, earlier, [size])
    peeled += size
  }

  (end, peeled)
}

// Peels the first of some layers by itself. If it leaves a line, that's folded for the others.
fn peel_one(edit points: [Point], wanted: Size, edit is_folded: Bool) -> Size {
  proved require not is_folded or line.is_folded(points)
  claim is_permutation(points, old points)
  claim result <= points.size
  claim starts_with_hull(points, result)
  claim not is_folded or line.is_folded(points[result..])

  if is_folded { return line.first_layer(points) }

  size = finish.sweep_and_finish(edit points)
  if 0 < size <= 2 and wanted > hulls_in_fold {
    proof line.is_left_by(points, size)
    line.fold(edit points[size..])
    is_folded = true
  }

  size
}

// Sweeps aside the points that seem to be deeper than some layers, and peels the others for as long
// as that holds. Returns how many layers came off, and how many points they have.
fn peel_outside_fence(
  edit points: [Point],
  edit sizes: [Int],
  depth: Size,
  enough: Size,
) -> (Size, Size) {
  claim is_permutation(points, old points)
  claim result.0 <= sizes.size and result.1 <= points.size
  claim result.1 == sizes[..result.0].sum() and starts_with_layers(points, sizes[..result.0])

  var around_all = Fence.new()
  candidates = sweep_behind(edit around_all, edit points, depth)

  // With no fence, the points may well be in line, and have no center to thin them around.
  posts = around_all.posts()
  if posts.is_empty() { return (0, 0) }

  peeled = pool.peel(edit points[..candidates], finish.rough_center(posts), edit sizes, enough)
  (count, size) = count_around(posts, points[..candidates], sizes[..peeled])
  proof fence_holds(points, candidates, posts, sizes[..peeled], count)
  (count, size)
}

// Grows a fence, and sweeps aside points that are within it. Returns how many are left.
fn sweep_behind(edit around_all: Fence, edit points: [Point], depth: Size) -> Size {
  claim is_permutation(points, old points)
  claim result <= points.size
  claim covers(around_all.posts(), points[result..])

  var candidates = points.size
  while candidates >= min_points {
    decreases candidates

    spec (earlier, unswept) = (around_all.posts(), points)
    guess = fence.guess(points[..candidates], depth)
    if guess.posts().size < 3 or not around_all.take_in(guess) { break }

    // What's left is sampled more densely, which brings the next fence nearer to the surface.
    before = candidates
    candidates = sweep.sweep_inside(edit points[..candidates], guess.posts())
    proof {
      cover.covers_through(around_all.posts(), earlier, unswept[before..])
    }

    if guess.is_dense or candidates > before / 8 { break }
  }

  candidates
}

// Counts the layers that enclose the posts, and so are right, and the points in them. Each layer
// encloses the next one.
fn count_around(posts: [Point], points: [Point], sizes: [Int]) -> (Size, Size) {
  proved require starts_with_layers(points, sizes)
  claim result.0 <= sizes.size and result.1 <= points.size
  claim result.1 == start_of(sizes, result.0)
  claim result.0 == 0 or covers(points[start_of(sizes, result.0 - 1)..], posts)

  var end = sizes.sum()
  for number, size in reverse sizes {
    invariant end == start_of(sizes, number)

    proof layering.layer_at(points, sizes, number)
    layer = points[end - size..end]
    if posts.all(post => finish.encloses(layer, post)) {
      proof cover.covers_more(points[end - size..], layer, posts)
      return (number + 1, end)
    }

    end -= size
  }

  (0, 0)
}
