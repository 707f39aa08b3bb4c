// Why each layer that's found in the pool is the hull of all the points that are left.

part of pool

// Whether the waiting corners are these layers. The holes come after them, but they're at the
// center, and so are inside every layer.
spec fn has_peeled(waiting: Waiting, sizes: [Int]) -> Bool {
  sizes.sum() == waiting.corners.size and starts_with_layers(waiting.corners + waiting.holed, sizes)
}

spec fn has_layer_after(waiting: Waiting, before: Waiting, size: Int) -> Bool {
  0 <= size
    and waiting.corners.size == before.corners.size + size
    and waiting.corners[..before.corners.size] == before.corners
    and is_peeled(waiting.corners[before.corners.size..], waiting.holed, before.holed)
}

// Whether the layer is the hull of itself and the rest, and nothing has been added beyond it.
spec fn is_peeled(layer: [Point], rest: [Point], before: [Point]) -> Bool {
  polygon.starts_with_hull(layer + rest, layer.size) and covers(before, layer + rest)
}

proof fn corners_are_pooled(
  pooled: [Survivor],
  filled: [Survivor],
  size: Int,
  slabs: [Slab],
  points: [Point],
  center: Point,
) {
  require is_filled(filled, slabs, points, center, points.size), is_permutation(pooled, filled)
  require 0 <= size <= pooled.size, polygon.starts_with_hull(points_of(pooled), size)
  claim are_pooled(pooled[..size], slabs, points, center)
}

proof fn layer_is_right(
  pooled: [Survivor],
  filled: [Survivor],
  size: Int,
  slabs: [Slab],
  points: [Point],
  before: [Point],
  center: Point,
) {
  require describe(slabs, before, center), is_filled(filled, slabs, before, center, before.size)
  require is_permutation(pooled, filled), polygon.starts_with_hull(points_of(pooled), size)

  spec layer = points_of(pooled)[..size]

  require is_within(center, layer), points.size == before.size
  require every at in 0..points.size { points[at] == before[at] or points[at] == center }

  claim is_peeled(layer, points, before)

  cover.covers_through(layer, slab.with_center(filled, center), before[..before.size])
  prove (layer + points)[..size] == layer and covers(layer, layer + points)

  prove every at in 0..size { before.has(layer[at]) } by {
    slab.copy_is_there(pooled[at], slabs, before, center)
  }
}

proof fn adds_a_layer(waiting: Waiting, before: Waiting, size: Int, sizes: [Int]) {
  require has_peeled(before, sizes), has_layer_after(waiting, before, size)
  claim has_peeled(waiting, sizes + [size])

  (now, earlier) = (waiting.corners + waiting.holed, before.corners + before.holed)
  prove now[sizes.sum()..] == waiting.corners[before.corners.size..] + waiting.holed
  prove earlier[sizes.sum()..] == before.holed
  layering.one(now[sizes.sum()..], size)
  layering.follow(now, earlier, sizes, [size])
}

proof fn moving_keeps_layers(points: [Point], waiting: Waiting, sizes: [Int]) {
  spec end = waiting.corners.size

  require has_peeled(waiting, sizes), end <= points.size, points[..end] == waiting.corners
  require every point in points[end..] { waiting.holed.has(point) }

  claim starts_with_layers(points, sizes) and sizes.sum() == end

  earlier = waiting.corners + waiting.holed
  prove earlier[end..] == waiting.holed and earlier[..end] == points[..end]
  cover.covers_members(waiting.holed, points[end..])
  layering.follow(points, earlier, sizes, [])
}
