// Why a layer that encloses the fence is a layer of all the points, and so is each one before it.

part of batch

proof fn fence_holds(points: [Point], candidates: Int, posts: [Point], sizes: [Int], count: Int) {
  require 0 <= candidates <= points.size, covers(posts, points[candidates..])
  require starts_with_layers(points[..candidates], sizes), 0 <= count <= sizes.size
  require count == 0
    or (0 <= start_of(sizes, count - 1) <= candidates
      and covers(points[..candidates][start_of(sizes, count - 1)..], posts))
  claim starts_with_layers(points, sizes[..count]) and 0 <= sizes[..count].sum() <= points.size

  if count == 0 { return }

  (front, last) = (points[..candidates], start_of(sizes, count - 1))
  cover.covers_through(front[last..], posts, points[candidates..])
  layering.stay(points, front, sizes[..count])
}
