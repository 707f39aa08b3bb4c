// Finds the hull of the points that a sweep has left, by thinning them and partitioning the rest.

import ./partition
import ./point { Point, height }
import ./thin

// Below this, thinning costs more than it saves.
const min_points = 32

pub fn hull(edit points: [Point]) -> Size {
  claim is_permutation(points, old points)
  claim result <= points.size

  if points.size < min_points { return partition.hull(edit points) }

  center = rough_center(points)
  kept = thin.thin(edit points, center)
  corners = partition.hull(edit points[..kept])
  if encloses(points[..corners], center) { return corners }

  // The points are so nearly in line that rounding put the center outside them.
  first = points[0]
  rest = thin.thin(edit points[1..], first)
  partition.hull(edit points[..1 + rest])
}

// The mean of a few points.
pub fn rough_center(points: [Point]) -> Point {
  require not points.is_empty()

  var x = 0, y = 0
  for k in 0..8 {
    point = points[(2 * k + 1) * points.size / 16]
    (x, y) = (x + point.x, y + point.y)
  }

  Point { x: i32(x >> 3), y: i32(y >> 3) }
}

// Whether a point is in or on a hull that has an area.
pub fn encloses(corners: [Point], point: Point) -> Bool {
  if corners.size < 3 { return false }

  // The hull is a fan of triangles around its first corner.
  (first, last) = (corners[0], corners[corners.size - 1])
  if height(first, corners[1], point) > 0 or height(last, first, point) > 0 { return false }
  at = 1 + corners[2..corners.size - 1].partition_point(corner => height(first, corner, point) <= 0)
  height(corners[at], corners[at + 1], point) <= 0
}
