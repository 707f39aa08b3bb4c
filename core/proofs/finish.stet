// Why the hull of the points that were kept is the hull of them all.

part of finish

// The kept points covered the others, perhaps with the help of some more that are in their hull.
proof fn hull_of_all(
  points: [Point],
  before: [Point],
  original: [Point],
  kept: Int,
  size: Int,
  more: [Point],
) {
  require 0 <= kept <= points.size, points.size == before.size, is_permutation(before, original)
  require is_permutation(points[..kept], before[..kept]), points[kept..] == before[kept..]
  require starts_with_hull(points[..kept], size)
  require covers(before[..kept] + more, original), covers(points[..size], more)
  claim is_permutation(points, before) and starts_with_hull(points, size)

  cover.covers_through(points[..size], before[..kept] + more, original)
}

proof fn first_stays(points: [Point], original: [Point], kept: Int) {
  require 0 < kept <= points.size, points.size == original.size, points[0] == original[0]
  require is_permutation(points[1..], original[1..]),
    covers(points[1..][..kept - 1] + [points[0]], original[1..])
  claim is_permutation(points, original) and covers(points[..kept], original)
}

proof fn within_fan(point: Point, corners: [Point], at: Int) {
  require 0 < at < corners.size - 1

  spec first = corners[0]

  require turn(first, corners[at], point) >= 0, turn(corners[corners.size - 1], first, point) >= 0
  require at + 2 == corners.size or turn(first, corners[at + 1], point) < 0

  claim if is_polygon(corners) and turn(corners[at], corners[at + 1], point) >= 0 {
    is_within(point, corners)
  }

  (b, c) = (corners[at], corners[at + 1])
  if is_polygon(corners) and turn(b, c, point) >= 0 {
    chain.turns_agree(first, c, point)
    cover.within_triangle(point, first, b, c, corners)
  }
}
