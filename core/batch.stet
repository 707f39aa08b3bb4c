// Peels several layers at once, which lets them share most of the work.

part proofs/batch

import ./budget { Budget, Peeled }
import ./fence { Fence }
import ./finish
import ./line
import ./point { Point, points_of }
import ./sweep
import ./workspace
import ./proofs/cover { covers, is_within }
import ./proofs/layering { starts_with_layers }
import ./proofs/polygon { starts_with_hull }
import ./proofs/reorder
import ./proofs/rules { start_of }

pub const max_layers = 64

// Below this, finding each hull afresh is as quick.
const min_points = 8192

// Folding a line costs about as much as finding this many of its hulls.
const hulls_in_fold = 6

// A fence only pays for itself over at least this many layers.
const min_depth = 2

// A fence is guessed for the layers that are wanted, times one of these. The first leaves the
// fewest points to peel. If a layer gets past it, the others try one that's much deeper, which
// still costs less than a hull for each of them.
const depth_factors = [1, 4]

// Starting a batch costs about as much as this many thin layers, or as peeling one point in this
// many.
const cheap_layers = 14
const cheap_share = 32

// What a batch is to do. It peels all of these layers, unless a budget ends it sooner.
pub data Plan {
  layers: Size,

  // Whether even a lone layer goes through the pool. A plain hull would be quicker, but it spoils
  // the order that later batches rely on.
  keeps_order: Bool = false,

  // The batch ends with the layer that takes its points over this.
  point_budget: Budget = :unlimited,

  // How many of its layers may each cost a whole hull.
  hull_budget: Budget = :unlimited,
}

// Plans the next batch of a caller who may refuse any layer, and has accepted some out of `size`
// points. The batch may cost about as much as those did, or as starting it does, so a refusal never
// wastes much.
pub fn plan_ahead(accepted: Peeled, size: Size) -> Plan {
  claim 0 < result.layers <= max_layers and result.hull_budget.allows(1)

  if accepted.layers == 0 { return Plan { layers: 1, keeps_order: true } }

  Plan {
    layers: min(accepted.layers + cheap_layers, max_layers),
    point_budget: :up_to(max(accepted.points, size / cheap_share)),
    hull_budget: :up_to(accepted.layers),
  }
}

// Peels one batch after another, each off the points that the last one left.
pub type Peeler {
  // This starts with how many points each layer of the latest batch has.
  pub readonly sizes: [Int; max_layers] = [0; max_layers],

  // Whether what's left is a line whose layers are already in place.
  is_folded: Bool = false,
}

pub fn Peeler.new() -> Peeler { Peeler {} }

// Whether what the peeler remembers is true of the points that are left.
pub spec fn Peeler.is_ready_for(self, points: [Point]) -> Bool {
  not @is_folded or line.is_folded(points)
}

// Moves a batch of layers to the front. Once the points have run out, a layer has none.
pub fn Peeler.peel(edit self, edit points: [Point], plan: Plan) -> Peeled {
  require plan.layers <= max_layers
  proved require @is_ready_for(points)
  claim is_permutation(points, old points)
  claim result.layers <= plan.layers and result.points <= points.size
  claim result.points == @sizes[..result.layers].sum()
    and starts_with_layers(points, @sizes[..result.layers])
  claim result.layers >= plan.hull_budget.cap(plan.layers)
    or not plan.point_budget.allows(result.points)
  claim @is_ready_for(points[result.points..])

  together = if @is_folded { Peeled {} } else { peel_together(edit points, edit @sizes, plan) }
  if not plan.point_budget.allows(together.points) { return together }

  var peeled = together.points
  end = together.layers + plan.hull_budget.cap(plan.layers - together.layers)
  for number in together.layers..end {
    invariant peeled <= points.size and is_permutation(points, old points)
    invariant peeled == @sizes[..number].sum() and starts_with_layers(points, @sizes[..number])
    invariant @is_ready_for(points[peeled..])

    spec (before, earlier) = (points, @sizes[..number])
    size = @peel_one(edit points[peeled..], end - number)
    @sizes[number] = size
    proof layering.one(points[peeled..], size)
    proof layering.follow_in_place(points, before, earlier, [size])
    peeled += size
  }

  Peeled { layers: end, points: peeled }
}

// Peels the first of some layers by itself. If it leaves a line, that's folded for the others.
fn Peeler.peel_one(edit self, edit points: [Point], wanted: Size) -> Size {
  proved require @is_ready_for(points)
  claim is_permutation(points, old points)
  claim result <= points.size
  claim starts_with_hull(points, result)
  claim @is_ready_for(points[result..])

  if @is_folded { return line.first_layer(points) }

  size = finish.sweep_and_finish(edit points)
  if 0 < size <= 2 and wanted > hulls_in_fold {
    proof line.is_left_by(points, size)
    line.fold(edit points[size..])
    @is_folded = true
  }

  size
}

// Peels as many of a plan's layers as can share a fence.
fn peel_together(edit points: [Point], edit sizes: [Int], plan: Plan) -> Peeled {
  require plan.layers <= sizes.size <= max_layers
  claim is_permutation(points, old points)
  claim result.layers <= plan.layers and result.points <= points.size
  claim result.points == sizes[..result.layers].sum()
    and starts_with_layers(points, sizes[..result.layers])

  var done = Peeled {}
  for factor in depth_factors {
    invariant done.layers <= plan.layers and done.points <= points.size
    invariant plan.point_budget.allows(done.points) and is_permutation(points, old points)
    invariant done.points == sizes[..done.layers].sum()
      and starts_with_layers(points, sizes[..done.layers])

    left = plan.layers - done.layers
    depth = if plan.keeps_order { max(left, min_depth) } else { left }
    if left == 0 or depth < min_depth or points.size - done.points < min_points { break }

    // Each layer but the last takes at least one point out of the budget.
    point_budget = plan.point_budget.after(done.points)
    most = point_budget.cap(left - 1) + 1

    spec (before, earlier) = (points, sizes[..done.layers])
    more = peel_outside_fence(
      edit points[done.points..],
      edit sizes[done.layers..done.layers + most],
      factor * depth,
      point_budget,
    )
    proof layering.follow_in_place(points, before, earlier, sizes[done.layers..][..more.layers])
    done = Peeled { layers: done.layers + more.layers, points: done.points + more.points }
    if not plan.point_budget.allows(done.points) { break }
  }

  done
}

// Sweeps aside the points that seem to be deeper than some layers, and peels the others for as long
// as that holds.
fn peel_outside_fence(
  edit points: [Point],
  edit sizes: [Int],
  depth: Size,
  point_budget: Budget,
) -> Peeled {
  claim is_permutation(points, old points)
  claim result.layers <= sizes.size and result.points <= points.size
  claim result.points == sizes[..result.layers].sum()
    and starts_with_layers(points, sizes[..result.layers])

  var around_all = Fence.new()
  candidates = sweep_behind(edit around_all, edit points, depth)

  // With no fence, the points may well be in line, and have no center to thin them around.
  posts = around_all.posts()
  if posts.is_empty() { return Peeled {} }

  found =
    workspace.peel(edit points[..candidates], finish.rough_center(posts), edit sizes, point_budget)
  right = count_around(posts, points[..candidates], sizes[..found])
  proof fence_holds(points, candidates, posts, sizes[..found], right.layers)
  right
}

// Grows a fence, and sweeps aside points that are within it. Returns how many are left.
fn sweep_behind(edit around_all: Fence, edit points: [Point], depth: Size) -> Size {
  claim is_permutation(points, old points)
  claim result <= points.size
  claim covers(around_all.posts(), points[result..])

  var candidates = points.size
  while candidates >= min_points {
    decreases candidates

    spec (earlier, unswept) = (around_all.posts(), points)
    guess = fence.guess(points[..candidates], depth)
    if guess.posts().size < 3 or not around_all.take_in(guess) { break }

    // What's left is sampled more densely, which brings the next fence nearer to the surface.
    before = candidates
    candidates = sweep.sweep_inside(edit points[..candidates], guess.posts())
    proof {
      cover.covers_through(around_all.posts(), earlier, unswept[before..])
    }

    if guess.is_dense or candidates > before / 8 { break }
  }

  candidates
}

// Counts the layers that enclose the posts, and so are right, and the points in them. Each layer
// encloses the next one.
fn count_around(posts: [Point], points: [Point], sizes: [Int]) -> Peeled {
  proved require starts_with_layers(points, sizes)
  claim result.layers <= sizes.size and result.points <= points.size
  claim result.points == start_of(sizes, result.layers)
  claim result.layers == 0 or covers(points[start_of(sizes, result.layers - 1)..], posts)

  var end = sizes.sum()
  for number, size in reverse sizes {
    invariant end == start_of(sizes, number)

    proof layering.layer_at(points, sizes, number)
    layer = points[end - size..end]
    if posts.all(post => finish.encloses(layer, post)) {
      proof cover.covers_more(points[end - size..], layer, posts)
      return Peeled { layers: number + 1, points: end }
    }

    end -= size
  }

  Peeled {}
}
