// Why each layer that's found in the pool is the hull of all the points that are left.

part of pool

// The array with the corners that are waiting put in. The holes are still there too, but they're at
// the center, and so are inside every layer.
spec fn view(points: [Point], start: Int, waiting: [Tagged]) -> [Point] {
  require 0 <= start <= points.size

  points[..start] + points_of(waiting) + points[start..]
}

spec fn has_peeled(points: [Point], start: Int, waiting: [Tagged], sizes: [Int]) -> Bool {
  0 <= start <= points.size
    and sizes.sum() == start + waiting.size
    and starts_with_layers(view(points, start, waiting), sizes)
}

// Whether the layer is the hull of itself and the rest, and nothing has been added beyond it.
spec fn is_peeled(layer: [Point], rest: [Point], before: [Point]) -> Bool {
  polygon.starts_with_hull(layer + rest, layer.size) and covers(before, layer + rest)
}

proof fn layer_is_right(
  pooled: [Tagged],
  filled: [Tagged],
  size: Int,
  slabs: [Slab],
  points: [Point],
  before: [Point],
  center: Point,
) {
  require describe(slabs, before, center), is_filled(filled, slabs, before, center, before.size)
  require is_permutation(pooled, filled), polygon.starts_with_hull(points_of(pooled), size)

  spec layer = points_of(pooled)[..size]

  require is_within(center, layer), points.size == before.size
  require every at in 0..points.size { points[at] == before[at] or points[at] == center }

  claim is_peeled(layer, points, before)

  cover.covers_through(layer, with_center(filled, center), before[..before.size])
  prove (layer + points)[..size] == layer and covers(layer, layer + points)

  prove every at in 0..size { before.has(layer[at]) } by {
    copy_is_there(pooled[at], slabs, before, center)
  }
}

proof fn adds_a_layer(
  points: [Point],
  before: [Point],
  start: Int,
  waiting: [Tagged],
  more: [Tagged],
  layer: [Point],
  sizes: [Int],
) {
  require has_peeled(before, start, waiting, sizes),
    points.size == before.size,
    points[..start] == before[..start]
  require points_of(more) == points_of(waiting) + layer,
    is_peeled(layer, points[start..], before[start..])
  claim has_peeled(points, start, more, sizes + [layer.size])

  layers.follow(view(points, start, more), view(before, start, waiting), sizes, [layer.size])
}

proof fn closing_keeps_layers(
  points: [Point],
  before: [Point],
  start: Int,
  waiting: [Tagged],
  sizes: [Int],
) {
  spec end = start + waiting.size

  require has_peeled(before, start, waiting, sizes),
    end <= points.size,
    points[..start] == before[..start]
  require points[start..][..waiting.size] == points_of(waiting)
  require every point in points[start..][waiting.size..] { before[start..].has(point) }

  claim starts_with_layers(points, sizes) and has_peeled(points, end, waiting[..0], sizes)

  earlier = view(before, start, waiting)
  layers.follow(points, earlier, sizes, [])
}
