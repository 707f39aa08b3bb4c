// What it means for a rectangle to fit some points, and why the best that fits a hull is the
// tightest around all that's within it.

part of rectangle

internal spec fn Direction.vector(self) -> Vector { Vector { x: @x, y: @y } }

// No coordinate is over 2^31, so this is as far as any point can reach.
spec fn Extent.is_within_range(self, direction: Direction) -> Bool {
  limit = (Int(direction.x).abs() + Int(direction.y).abs()) * (1 << 31)
  -limit <= @low <= @high <= limit
}

internal spec fn Extent.fits(self, points: [Point], way: Vector) -> Bool {
  @low == -reach(points, way.back()) and @high == reach(points, way)
}

// Whether each of its sides touches one of the points, and none is outside.
internal spec fn Rectangle.fits(self, points: [Point]) -> Bool {
  points.size > 0
    and @along.fits(points, @direction.vector())
    and @across.fits(points, @direction.vector().left())
}

// The least and the greatest level of the first few points. They start at the ends of their type.
spec fn has_range(
  low: Int,
  high: Int,
  most: Int,
  points: [Point],
  count: Int,
  way: Vector,
) -> Bool {
  if count == 0 { return low == most and high == -most - 1 }
  0 < count <= points.size
    and (every at in 0..count { low <= way.level(points[at]) <= high })
    and (any at in 0..count { way.level(points[at]) == low })
    and any at in 0..count { way.level(points[at]) == high }
}

proof fn range_fits(low: Int, high: Int, most: Int, points: [Point], way: Vector) {
  require points.size > 0, has_range(low, high, most, points, points.size, way)
  claim low == -reach(points, way.back()) and high == reach(points, way)
}

proof fn level_is_in_range(way: Vector, point: Point) {
  claim way.level(point).abs() <= (way.x.abs() + way.y.abs()) * (1 << 31)
}

proof fn extent_is_in_range(extent: Extent, points: [Point], direction: Direction, way: Vector) {
  require extent.fits(points, way), way == direction.vector() or way == direction.vector().left()
  claim extent.is_within_range(direction)

  level_is_in_range(way, measure.peak(points, way))
  level_is_in_range(way, measure.peak(points, way.back()))
}

internal proof fn has_its_area(rectangle: Rectangle, points: [Point]) {
  require rectangle.fits(points)

  spec way = rectangle.direction.vector()
  claim (rectangle.along.high - rectangle.along.low)
      * (rectangle.across.high - rectangle.across.low)
    == measure.scaled_area(points, way)
}

// Bringing a side near to level leaves its rectangle as it was.
internal proof fn level_side_ties(points: [Point], side: Direction) {
  require not side.vector().is_zero()

  spec (way, level) = (side.vector(), side.nearest_to_level().vector())
  claim level == way or level == way.left() or level == way.back() or level == way.right()
  claim measure.is_as_tight(points, level, way)

  measure.turning_keeps_area(points, way, 1)
  measure.turning_keeps_area(points, way, 2)
  measure.turning_keeps_area(points, way, 3)
}

proof fn holds_what_is_within(rectangle: Rectangle, corners: [Point], point: Point) {
  require rectangle.fits(corners), cover.is_within(point, corners)
  claim rectangle.frame().holds(point)

  way = rectangle.direction.vector()
  measure.levels_are_opposite(way.left())
  measure.within_reach(point, corners, way)
  measure.within_reach(point, corners, way.back())
  measure.within_reach(point, corners, way.left())
  measure.within_reach(point, corners, way.left().back())
}

proof fn beats_frame(rectangle: Rectangle, corners: [Point], other: Frame) {
  spec (own, way) = (rectangle.direction.vector(), Vector { x: other.x, y: other.y })

  require rectangle.fits(corners), other.holds_all(corners), measure.is_as_tight(corners, own, way)

  claim rectangle.frame().is_no_larger(other)

  measure.levels_are_opposite(way)
  measure.levels_are_opposite(way.left())
  (width, height) = (measure.span(corners, way), measure.span(corners, way.left()))
  prove width <= other.right - other.left by { unfold measure.span(corners, way) }
  prove height <= other.top - other.bottom by { unfold measure.span(corners, way.left()) }
  product_grows(width, height, other.right - other.left, other.top - other.bottom)
  mul_monotonic(
    measure.scaled_area(corners, way),
    (other.right - other.left) * (other.top - other.bottom),
    own.norm(),
  )
  has_its_area(rectangle, corners)
  unfold way.norm()
}

proof fn sides_touch(rectangle: Rectangle, corners: [Point]) {
  require rectangle.fits(corners)
  claim rectangle.frame().touches(corners)

  way = rectangle.direction.vector()
  unfold way.level(measure.peak(corners, way))
  unfold way.back().level(measure.peak(corners, way.back()))
  unfold way.left().level(measure.peak(corners, way.left()))
  unfold way.left().back().level(measure.peak(corners, way.left().back()))
}

// Whether it fits the points, and the rectangle that fits them at any other tilt is no smaller.
pub spec fn is_best_fit(rectangle: Rectangle, points: [Point]) -> Bool {
  rectangle.fits(points) and every tilt: Vector {
    tilt.is_zero() or measure.is_as_tight(points, rectangle.direction.vector(), tilt)
  }
}

pub proof fn keeps_the_rules(rectangle: Rectangle, points: [Point], size: Int) {
  require 0 <= size <= points.size,
    cover.covers(points[..size], points),
    is_best_fit(rectangle, points[..size])
  claim rectangle.frame().is_tightest(points)

  // Each side touches the corner that's farthest its way.
  prove rectangle.frame().touches(points) by { sides_touch(rectangle, points[..size]) }

  prove every point in points { rectangle.frame().holds(point) } by {
    holds_what_is_within(rectangle, points[..size], point)
  }

  prove every other: Frame {
    if other.holds_all(points) { rectangle.frame().is_no_larger(other) }
  } by {
    beats_frame(rectangle, points[..size], other)
  }
}
