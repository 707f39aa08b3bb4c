// Finds the hull of the points that a sweep has left, by thinning them and partitioning the rest.

part proofs/finish

import cpu/simd512
import ./bitmask
import ./partition
import ./point { Located, Point, height, points_of }
import ./sweep
import ./thin
import ./proofs/chain
import ./proofs/cover { covers, is_within }
import ./proofs/polygon { is_polygon, starts_with_hull }
import ./proofs/reorder
import ./proofs/rules { turn }

// Below this, thinning costs more than it saves.
const min_points = 32

pub fn sweep_and_finish(edit points: [Point]) -> Size {
  claim is_permutation(points, old points)
  claim result <= points.size and (result == 0) == points.is_empty()
  claim starts_with_hull(points, result)

  candidates = sweep.sweep(edit points)
  spec swept = points
  corners = hull(edit points[..candidates])
  proof hull_of_all(points, swept, swept, candidates, corners, [])
  proof polygon.has_corners(points, corners)
  corners
}

pub fn hull(edit points: [Point]) -> Size {
  claim is_permutation(points, old points)
  claim result <= points.size and (result == 0) == points.is_empty()
  claim starts_with_hull(points, result)

  if points.size < min_points { return divide(edit points) }

  center = rough_center(points)
  kept = thin.thin(edit points, center)
  spec thinned = points
  corners = divide(edit points[..kept])
  if kept == points.size { return corners }

  if encloses(points[..corners], center) {
    proof hull_of_all(points, thinned, old points, kept, corners, [center])
    return corners
  }

  // The points are so nearly in line that rounding put the center outside them.
  hull_from_first(edit points)
}

// Thins around one of the points, which can't be outside them.
fn hull_from_first(edit points: [Point]) -> Size {
  require not points.is_empty()
  claim is_permutation(points, old points)
  claim 0 < result <= points.size
  claim starts_with_hull(points, result)

  first = points[0]
  kept = 1 + thin.thin(edit points[1..], first)
  spec thinned = points
  proof first_stays(thinned, old points, kept)
  corners = divide(edit points[..kept])
  proof hull_of_all(points, thinned, old points, kept, corners, [])
  corners
}

inline fn divide(edit points: [Point]) -> Size {
  claim is_permutation(points, old points)
  claim result <= points.size and (result == 0) == points.is_empty()
  claim starts_with_hull(points, result)

  partition.hull(edit points)
}

// The mean of a few points.
pub fn rough_center(points: [Point]) -> Point {
  require not points.is_empty()

  var x = 0, y = 0
  for k in 0..8 {
    point = points[(2 * k + 1) * points.size / 16]
    (x, y) = (x + point.x, y + point.y)
  }

  Point { x: i32(x >> 3), y: i32(y >> 3) }
}

// Whether a point is in or on a hull that has an area.
pub fn encloses<T: Located + Plain>(corners: [T], point: Point) -> Bool {
  claim if result { corners.size >= 3 }
  claim if result and is_polygon(points_of(corners)) { is_within(point, points_of(corners)) }

  if corners.size < 3 { return false }

  // The hull is a fan of triangles around its first corner.
  (first, last) = (corners[0].point(), corners[corners.size - 1].point())
  if height(first, corners[1].point(), point) > 0 or height(last, first, point) > 0 { return false }
  at = 1 + corners[2..corners.size - 1].partition_point(
    corner => height(first, corner.point(), point) <= 0
  )
  proof within_fan(point, points_of(corners), at)
  height(corners[at].point(), corners[at + 1].point(), point) <= 0
}

// Whether the points are already just a hull's corners, as `hull` would arrange them. It says no
// for a hull that has no area, or that has an edge longer than 32 bits can hold.
pub simd fn is_finished(points: [Point]) -> Bool {
  claim if result { points.size >= 3 and is_polygon(points) }

  simd512.enable()

  if points.size < 3 { return false }
  last = points.size - 1
  goes_round = height(points[last], points[1], points[0]) > 0
    and is_later_corner(points[last - 1], points[last], points[0])
    and bitmask.first_where(
      0,
      last - 1,
      at => not is_later_corner(points[at], points[at + 1], points[at + 2]),
    ) == last - 1
  proof if goes_round {
    prove every at in 2..points.size { is_later_corner(points[at - 2], points[at - 1], points[at]) }
    polygon.goes_once_round(points)
  }

  goes_round
}

// Whether a path turns left at b, and doesn't begin a lap there by turning from leftward to
// rightward.
inline fn is_later_corner(a: Point, b: Point, c: Point) -> Bool {
  claim if result { polygon.goes_on_round(a, b, c) }

  (in_x, in_y, out_x, out_y) = (b.x -% a.x, b.y -% a.y, c.x -% b.x, c.y -% b.y)
  wraps = wrap_bit(b.x, a.x) | wrap_bit(b.y, a.y) | wrap_bit(c.x, b.x) | wrap_bit(c.y, b.y)
  prove if wraps >= 0 {
    in_x == b.x - a.x and in_y == b.y - a.y and out_x == c.x - b.x and out_y == c.y - b.y
  }

  (wraps >= 0) & ((in_x > 0) | (out_x <= 0)) & (Int(in_x) * out_y > Int(in_y) * out_x)
}

// Negative if `a - b` doesn't fit.
inline fn wrap_bit(a: i32, b: i32) -> i32 {
  claim (result >= 0) == (a -% b == a - b)

  (a ^ b) & (a ^ (a -% b))
}
