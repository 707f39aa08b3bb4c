// Convex hulls of integer points, found in place.
//
// Directions assume that y points up. Where it points down, as on a screen, "counterclockwise"
// looks clockwise.
//
// A host may cancel a call in any loop. So the caller's array is only ever changed by swapping,
// reversing or rotating, and no point is held outside it while a loop runs.

pub module

must only panic explicitly

import ./core/batch { Peeler, Plan }
import ./core/budget { Peeled }
import ./core/calipers
import ./core/finish
import ./core/grid
import ./core/point
import ./core/rectangle
import ./core/specks
import ./core/proofs/cover
import ./core/proofs/layering
import ./core/proofs/polygon
import ./core/proofs/reorder
import ./core/proofs/rules

// A point is written `Point { x, y }`, and its coordinates can be any i32.
pub type Point = point.Point

// A rectangle at any tilt. It has `tilt`, `width`, `height`, `area` and `corners`, which are
// rounded to floats, `whole_corners`, which are rounded outward to points, and `contains`, which is
// exact.
pub type Rectangle = rectangle.Rectangle

// A rectangle's corner, whose `x` and `y` are floats.
pub type Position = rectangle.Position

// The exact parts of a rectangle.
pub type Direction = rectangle.Direction
pub type Extent = rectangle.Extent
pub type Offset = rectangle.Offset

// The settings for cleaning. A gap is from 0 to 4,294,967,295, and a speck size from 0 to 1,000.
pub type Gap = grid.Gap
pub type SpeckSize = specks.SpeckSize

// How many points the specks have, duplicates included, and how many corners the artwork has.
pub data Cleaned { specks: Size, corners: Size }

// For claims: any rectangle at all, the sizes of some layers, a scan, and a chain of its points.
pub type Frame = rules.Frame
pub type Layers = rules.Layers
pub type Scan = rules.Scan
pub type Chain = rules.Chain

// Rearranges the points so that the corners of their convex hull come first, and returns how many
// corners there are. They run counterclockwise from the leftmost point, or the lowest of those if
// there are several. The other points follow in no particular order.
//
// Points that are all on one line have two corners, and points that are all equal have one.
pub fn hull(edit points: [Point]) -> Size {
  claim is_permutation(points, old points)
  claim never allocates
  claim terminates
  claim never panics except ["deep recursion"]
  claim result <= points.size and rules.is_hull(points[..result], points)
  claim cover.covers(points[..result], points)

  corners = finish.sweep_and_finish(edit points)
  proof polygon.keeps_the_rules(points, corners)
  corners
}

// Cleans the dust off a scan. The specks' points come first, then the corners of the artwork's hull
// as `hull` gives them, and then the rest of the artwork. So `points[result.specks..]` is the
// artwork, which may be empty.
//
// Two points touch when their x differ by at most the gap, and so do their y. A piece is all the
// points that chains of touching points join. It's a speck if it has at most `speck_size` different
// points, and none of them touches a mark. Everything else is artwork.
//
// It panics, before it moves any point, if a setting is out of range or there are over 100 marks.
pub fn clean(
  edit points: [Point],
  gap: Gap,
  speck_size: SpeckSize,
  marks: [Point] = [],
) -> Cleaned {
  spec scan = Scan { points: old points, gap, speck_size, marks }
  require marks.size <= specks.max_marks
  claim is_permutation(points, old points)
  claim never allocates
  claim terminates
  claim never panics except ["deep recursion"]
  claim result.specks + result.corners <= points.size
  claim every at, each_point in points { scan.is_speck(each_point) == (at < result.specks) }
  claim rules.is_hull(points[result.specks..][..result.corners], points[result.specks..])

  dust = specks.set_aside(edit points, gap, speck_size, marks)
  spec before = points
  corners = hull(edit points[dust..])
  proof reorder.in_part(points, before, dust, points.size)
  proof permutation_all(points[dust..], before[dust..], each_point => not scan.is_speck(each_point))
  Cleaned { specks: dust, corners }
}

// Peels off layers, each of which is the hull of the points that are left, and returns how many
// points they have in all. The layers come first, outermost first, so `points[result..]` is what
// remains. It stops early if the points run out.
//
// A layer is only corners: their duplicates, and points in the middle of its edges, are left for
// the next one. For artwork, this is much quicker than calling `hull` for each layer.
pub fn peel(edit points: [Point], layers: Size) -> Size {
  claim is_permutation(points, old points)
  claim never allocates
  claim terminates
  claim never panics except ["deep recursion"]

  // Each layer is the hull of what was left, and there are as many as were asked for.
  claim any found: Layers {
    found.are_first_in(points)
      and result == found.sizes.sum()
      and (found.sizes.size == layers or (found.sizes.size < layers and result == points.size))
  }

  var peeler = Peeler.new(), peeled: Size = 0, left = layers
  spec var all: [Int] = []
  while left > 0 and peeled < points.size {
    invariant all.size + left == layers
      and peeled == all.sum()
      and layering.starts_with_layers(points, all)
    invariant peeler.is_ready_for(points[peeled..])

    spec before = points
    count = min(left, batch.max_layers)
    peeled += peeler.peel(edit points[peeled..], Plan { layers: count }).points
    proof layering.follow_in_place(points, before, all, peeler.sizes[..count])
    spec all = all + peeler.sizes[..count]
    left -= count
  }

  proof layering.keep_the_rules(points, all)
  peeled
}

// Like `peel`, but shows each layer's corners to `should_peel`, and stops when it returns false.
// That layer isn't counted, and is left at the front of the points that remain.
pub fn peel_while<E>(edit points: [Point], should_peel: fn([Point]) -> Bool fails E) -> Size
    fails E {
  claim is_permutation(points, old points)

  // There's a layer for each time that `should_peel` agreed, and each is the hull of what was left.
  claim if succeeds {
    any found: Layers {
      found.are_first_in(points)
        and result == found.sizes.sum()
        and found.sizes.size == ask.calls.size - Int(result < points.size)
    }
  }

  // Each layer is shown in its turn, and one that's refused is at the front of what remains.
  claim before ask(_, rest, _) { is_what_is_left(rest, old points) }
  claim every ask(layer, _, _) returned agreed {
    agreed or (succeeds and result <= points.size and layer.is_prefix_of(points[result..]))
  }

  // It stops at the first refusal, or else when the points run out.
  claim before ask(_, _, _) { not ask returned false }
  claim if succeeds { (result < points.size) == ask returned false }

  var peeler = Peeler.new(), peeled: Size = 0, accepted = 0
  spec var all: [Int] = []
  proof layering.none_yet(points, all)
  while peeled < points.size {
    decreases points.size - peeled
    invariant accepted <= peeled <= points.size and is_permutation(points, old points)
    invariant all.size == accepted
      and peeled == all.sum()
      and layering.starts_with_layers(points, all)
    invariant peeler.is_ready_for(points[peeled..])
    invariant ask.calls.size == accepted and not ask returned false
    invariant is_what_is_left(points[peeled..], old points)

    spec (before, earlier, start) = (points, all, peeled)
    plan = batch.plan_ahead(Peeled { layers: accepted, points: peeled }, points.size)
    count = peeler.peel(edit points[peeled..], plan).layers
    spec ahead = earlier + peeler.sizes[..count]
    proof layering.follow_in_place(points, before, earlier, peeler.sizes[..count])
    prove ahead[..accepted] == all
    for number, corners in peeler.sizes[..count] {
      invariant accepted == earlier.size + number
        and all == ahead[..accepted]
        and peeled == all.sum()
      invariant start + number <= peeled <= points.size
      invariant ask.calls.size == accepted and not ask returned false
      invariant is_what_is_left(points[peeled..], old points)

      proof layering.next_layer(points, ahead, accepted)
      layer = front(points[peeled..], corners)
      if layer.is_empty() or not ask(layer, proof_only(points[peeled..]), should_peel) {
        return peeled
      }

      spec all = ahead[..accepted + 1]
      peeled += layer.size
      accepted += 1
    }

    prove all == ahead
  }

  proof layering.keep_the_rules(points, all)
  peeled
}

fn front(points: [Point], size: Int) -> [Point] {
  proved require 0 <= size <= points.size
  claim result.size <= points.size
  claim result == points[..size]

  points[..size]
}

// Shows the caller a layer, which has to be the hull of the points that are left.
inline fn ask<E>(
  layer: [Point],
  rest: ProofOnly<List<Point>>,
  should_peel: fn([Point]) -> Bool fails E,
) -> Bool fails E {
  proved require not layer.is_empty() and layer.is_prefix_of(rest) and rules.is_hull(layer, rest)

  should_peel(layer)
}

// Whether these are the points that remain without the layers that have been accepted so far.
spec fn is_what_is_left(rest: [Point], original: [Point]) -> Bool {
  (ask never called and is_permutation(rest, original))
    or (last ask(layer, earlier, _) returned true
      and layer.size <= earlier.size
      and is_permutation(rest, earlier[layer.size..]))
}

// Returns the rectangle of least area that holds all the points, at any tilt, or none if there are
// no points. If several tie, it's the one that's nearest to level, and then the one that's tilted
// counterclockwise. Points that are all on one line give a rectangle with no area.
//
// It rearranges the points as `hull` does. If you already have the hull, pass just its corners.
pub fn tightest_rectangle(edit points: [Point]) -> Rectangle? {
  claim is_permutation(points, old points)
  claim never allocates
  claim terminates
  claim never panics except ["deep recursion"]
  claim (result is none) == points.is_empty()
  claim if result is some(found) { found.frame().is_tightest(points) }
  claim if result is some(found) { points.all(each_point => found.contains(each_point)) }
  claim any corners in 0..=points.size { rules.is_hull(points[..corners], points) }

  proof cover.covers_members(points[..points.size], points)
  corners = if finish.is_finished(points) {
    points.size
  } else {
    finish.sweep_and_finish(edit points)
  }

  proof polygon.keeps_the_rules(points, corners)
  if corners == 0 { return none }

  found = calipers.tightest(points[..corners])
  proof rectangle.keeps_the_rules(found, points, corners)
  found
}
