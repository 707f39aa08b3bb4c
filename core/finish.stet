// Finds the hull of the points that a sweep has left, by thinning them and partitioning the rest.

import cpu/simd512
import ./marks
import ./partition
import ./point { Located, Point, height }
import ./sweep
import ./thin

// Below this, thinning costs more than it saves.
const min_points = 32

pub fn sweep_and_finish(edit points: [Point]) -> Size {
  claim is_permutation(points, old points)
  claim result <= points.size

  candidates = sweep.sweep(edit points)
  hull(edit points[..candidates])
}

pub fn hull(edit points: [Point]) -> Size {
  claim is_permutation(points, old points)
  claim result <= points.size

  if points.size < min_points { return partition.hull(edit points) }

  center = rough_center(points)
  kept = thin.thin(edit points, center)
  corners = partition.hull(edit points[..kept])
  if kept == points.size or encloses(points[..corners], center) { return corners }

  // The points are so nearly in line that rounding put the center outside them.
  first = points[0]
  rest = thin.thin(edit points[1..], first)
  partition.hull(edit points[..1 + rest])
}

// The mean of a few points.
pub fn rough_center(points: [Point]) -> Point {
  require not points.is_empty()

  var x = 0, y = 0
  for k in 0..8 {
    point = points[(2 * k + 1) * points.size / 16]
    (x, y) = (x + point.x, y + point.y)
  }

  Point { x: i32(x >> 3), y: i32(y >> 3) }
}

// Whether a point is in or on a hull that has an area.
pub fn encloses<T: Located + Plain>(corners: [T], point: Point) -> Bool {
  if corners.size < 3 { return false }

  // The hull is a fan of triangles around its first corner.
  (first, last) = (corners[0].point(), corners[corners.size - 1].point())
  if height(first, corners[1].point(), point) > 0 or height(last, first, point) > 0 { return false }
  at = 1 + corners[2..corners.size - 1].partition_point(
    corner => height(first, corner.point(), point) <= 0
  )
  height(corners[at].point(), corners[at + 1].point(), point) <= 0
}

// Whether the points are already just a hull's corners, as `hull` would arrange them. It says no
// for a hull that has no area, or that has an edge longer than 32 bits can hold.
pub simd fn is_finished(points: [Point]) -> Bool {
  simd512.enable()

  if points.size < 3 { return false }
  last = points.size - 1
  height(points[last], points[1], points[0]) > 0
    and is_later_corner(points[last - 1], points[last], points[0])
    and marks.first_where(
      0,
      last - 1,
      at => not is_later_corner(points[at], points[at + 1], points[at + 2]),
    ) == last - 1
}

// Whether a path turns left at b, and doesn't begin a lap there by turning from leftward to
// rightward.
inline fn is_later_corner(a: Point, b: Point, c: Point) -> Bool {
  (in_x, in_y, out_x, out_y) = (b.x -% a.x, b.y -% a.y, c.x -% b.x, c.y -% b.y)
  wraps = wrap_bit(b.x, a.x) | wrap_bit(b.y, a.y) | wrap_bit(c.x, b.x) | wrap_bit(c.y, b.y)
  (wraps >= 0) & ((in_x > 0) | (out_x <= 0)) & (Int(in_x) * out_y > Int(in_y) * out_x)
}

// Negative if `a - b` doesn't fit.
inline fn wrap_bit(a: i32, b: i32) -> i32 { (a ^ b) & (a ^ (a -% b)) }
