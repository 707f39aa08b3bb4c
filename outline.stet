// Convex hulls of integer points, found in place.
//
// Directions assume that y points up. Where it points down, as on a screen, "counterclockwise"
// looks clockwise.

pub module

import ./core/partition
import ./core/point
import ./core/rules
import ./core/sweep

// A point is written `Point { x, y }`, and its coordinates can be any i32.
pub type Point = point.Point

// Rearranges the points so that the corners of their convex hull come first, and returns how many
// corners there are. They run counterclockwise from the leftmost point, or the lowest of those if
// there are several. The other points follow in no particular order.
//
// Points that are all on one line have two corners, and points that are all equal have one.
pub fn hull(edit points: [Point]) -> Size {
  tested claim is_permutation(points, old points)
  tested claim result <= points.size and rules.is_hull(points[..result], points)

  candidates = sweep.sweep(edit points)
  partition.hull(edit points[..candidates])
}
