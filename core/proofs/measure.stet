// How far some points reach in a direction, and the area of the rectangle that has a side that way,
// for claims about the tightest one.

import ../point { Point }
import ./cover { HalfPlane, is_within }

// A direction, of any length.
pub spec data Vector { x: Int, y: Int }

pub spec fn Vector.is_zero(self) -> Bool { @x == 0 and @y == 0 }

pub spec fn Vector.left(self) -> Vector { Vector { x: -@y, y: @x } }

pub spec fn Vector.back(self) -> Vector { Vector { x: -@x, y: -@y } }

pub spec fn Vector.right(self) -> Vector { Vector { x: @y, y: -@x } }

// Turns left by up to three right angles.
pub spec fn Vector.turned(self, quarters: Int) -> Vector {
  match quarters {
    1 => @left()
    2 => @back()
    3 => @right()
    else => self
  }
}

pub spec fn Vector.times(self, factor: Int) -> Vector { Vector { x: @x * factor, y: @y * factor } }

pub spec fn Vector.dot(self, other: Vector) -> Int { @x * other.x + @y * other.y }

pub spec fn Vector.cross(self, other: Vector) -> Int { @x * other.y - @y * other.x }

// The square of its length.
pub spec fn Vector.norm(self) -> Int {
  opaque

  claim result >= 0 and (result == 0) == @is_zero()

  @x * @x + @y * @y
}

// How far along it a point is, times its length.
pub spec fn Vector.level(self, point: Point) -> Int {
  opaque

  @x * point.x + @y * point.y
}

// The position of a point that's farthest in a direction.
pub spec fn peak_at(points: [Point], way: Vector) -> Int {
  opaque

  require points.size > 0
  claim 0 <= result < points.size
  claim every point in points { way.level(point) <= way.level(points[result]) }

  last = points.size - 1
  if last == 0 { return 0 }
  earlier = peak_at(points[..last], way)
  if way.level(points[last]) > way.level(points[earlier]) { last } else { earlier }
}

pub spec fn peak(points: [Point], way: Vector) -> Point {
  if points.size == 0 { Point { x: 0, y: 0 } } else { points[peak_at(points, way)] }
}

pub spec fn reach(points: [Point], way: Vector) -> Int { way.level(peak(points, way)) }

// The points' length in a direction, times that direction's.
pub spec fn span(points: [Point], way: Vector) -> Int {
  opaque

  claim result >= 0

  proof levels_are_opposite(way)

  reach(points, way) + reach(points, way.back())
}

// The area of the least rectangle with a side in this direction, times the direction's norm.
pub spec fn scaled_area(points: [Point], side: Vector) -> Int {
  opaque

  claim result >= 0

  span(points, side) * span(points, side.left())
}

// Whether the least rectangle along one side is at most as large as that along another.
pub spec fn is_as_tight(points: [Point], side: Vector, other: Vector) -> Bool {
  not side.is_zero()
    and not other.is_zero()
    and scaled_area(points, side) * other.norm() <= scaled_area(points, other) * side.norm()
}

pub proof fn levels_are_opposite(way: Vector) {
  claim every point: Point { way.back().level(point) == -way.level(point) }
}

pub proof fn fractions_in_order(a: Int, b: Int, c: Int, d: Int, e: Int, f: Int) {
  require a * d <= c * b, c * f <= e * d, b > 0, d > 0, f > 0
  claim a * f <= e * b
}

// Each of a rectangle's sides gives the same one.
pub proof fn turning_keeps_area(points: [Point], side: Vector, quarters: Int) {
  claim scaled_area(points, side.turned(quarters)) == scaled_area(points, side)
  claim side.turned(quarters).norm() == side.norm()
}

proof fn reach_scales(points: [Point], way: Vector, factor: Int) {
  require factor >= 0
  claim reach(points, way.times(factor)) == factor * reach(points, way)

  (top, other) = (peak(points, way), peak(points, way.times(factor)))
  prove way.times(factor).level(top) == factor * way.level(top)
  prove way.times(factor).level(other) == factor * way.level(other)
}

proof fn span_scales(points: [Point], way: Vector, factor: Int) {
  claim span(points, way.times(factor)) == factor.abs() * span(points, way)

  reach_scales(points, way, factor.abs())
  reach_scales(points, way.back(), factor.abs())
}

proof fn area_scales(points: [Point], side: Vector, factor: Int) {
  claim scaled_area(points, side.times(factor)) == factor * factor * scaled_area(points, side)
  claim side.times(factor).norm() == factor * factor * side.norm()

  span_scales(points, side.left(), factor)
}

// A side's length makes no difference.
pub proof fn parallels_tie(points: [Point], side: Vector, other: Vector) {
  require not side.is_zero(), not other.is_zero(), side.cross(other) == 0
  claim is_as_tight(points, side, other)

  (long, along) = (side.norm(), side.dot(other))
  prove other.times(long) == side.times(along)
  area_scales(points, other, long)
  area_scales(points, side, along)
  same_ratio(
    scaled_area(points, side),
    side.norm(),
    scaled_area(points, other),
    other.norm(),
    along * along,
    long * long,
  )
}

proof fn same_ratio(a: Int, b: Int, c: Int, d: Int, first: Int, second: Int) {
  require first * a == second * c, first * b == second * d, second > 0
  claim a * d == c * b
}

// No point reaches farther than the ones that it's within.
pub proof fn within_reach(point: Point, outer: [Point], way: Vector) {
  require is_within(point, outer), outer.size > 0
  claim way.level(point) <= reach(outer, way)

  half = HalfPlane { x: way.x, y: way.y, limit: reach(outer, way) }
  prove every other: Point { half.excess(other) == way.level(other) - reach(outer, way) }
  prove half.holds(outer)
}
