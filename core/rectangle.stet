// A rectangle at any tilt, held exactly. Its corners are seldom at whole coordinates, so it's
// described by a direction and by how far it reaches along and across that.

part proofs/rectangle

import cpu/simd512
import ./crop
import ./point { Point }
import ./proofs/cover
import ./proofs/measure { Vector, reach }
import ./proofs/rules { Frame }

// The difference between two coordinates.
pub type Offset = Int where -(1 << 32) < it < 1 << 32

pub data Direction { x: Offset, y: Offset }

// A range that includes both of its ends.
pub data Extent { low: i128, high: i128 }

pub data Position { x: F64, y: F64 }

// Holds the points p where `direction.x * p.x + direction.y * p.y` is within `along`, and
// `direction.x * p.y - direction.y * p.x` is within `across`.
pub type Rectangle {
  // The direction of the bottom side, which is the nearest to level.
  pub readonly direction: Direction,
  pub readonly along: Extent,
  pub readonly across: Extent,
}
  claim -@direction.x < @direction.y <= @direction.x
  claim @along.is_within_range(@direction) and @across.is_within_range(@direction)

Rectangle is Equal

pub spec fn Rectangle.frame(self) -> Frame {
  Frame {
    x: @direction.x,
    y: @direction.y,
    left: @along.low,
    right: @along.high,
    bottom: @across.low,
    top: @across.high,
  }
}

// Whether a point is inside the rectangle or on its border. This is exact.
pub fn Rectangle.contains(self, point: Point) -> Bool {
  claim result == @frame().holds(point)

  offset = from_origin(point)
  @along.low <= @direction.dot(offset) <= @along.high
    and @across.low <= @direction.cross(offset) <= @across.high
}

// The angle of the bottom side in radians, counterclockwise from level. It's more than -45 degrees,
// and at most 45.
pub fn Rectangle.tilt(self) -> F64 { F64(@direction.y).atan2(F64(@direction.x)) }

// The length of the bottom side.
pub fn Rectangle.width(self) -> F64 { F64(@along.size()) / @direction.length() }

pub fn Rectangle.height(self) -> F64 { F64(@across.size()) / @direction.length() }

pub fn Rectangle.area(self) -> F64 {
  F64(@along.size()) * F64(@across.size()) / F64(@direction.dot(@direction))
}

// The corners, counterclockwise from the bottom left, after moving each side out by `clear_space`.
pub fn Rectangle.corners(self, clear_space: F64 = 0.0) -> [Position; 4] {
  require clear_space >= 0.0, clear_space.is_finite()

  (left, right, bottom, top) = (@along.low, @along.high, @across.low, @across.high)
  [
    @moved(@at(left, bottom), -clear_space, -clear_space),
    @moved(@at(right, bottom), clear_space, -clear_space),
    @moved(@at(right, top), clear_space, clear_space),
    @moved(@at(left, top), -clear_space, clear_space),
  ]
}

// The same corners as whole points, to crop along, or none if one wouldn't fit in a Point. Each is
// rounded outward, by less than 2, so that the crop loses no point and none of the clear space.
//
// With no clear space, a corner that's already whole stays where it is. So do those of a level
// rectangle whose clear space is a whole number.
pub fn Rectangle.whole_corners(self, clear_space: F64 = 0.0) -> [Point; 4]? {
  require clear_space >= 0.0, clear_space.is_finite()
  spec frame = @frame()
  spec steps = rules.in_steps(clear_space)
  claim never allocates
  claim terminates
  claim never panics

  // With a clear space of over 2^31, the rectangle is too wide for any four points.
  claim if result is some(corners) {
    clear_space <= 2_147_483_648.0 and frame.rounds_to(corners, steps)
  }

  claim if result is none {
    clear_space > 2_147_483_648.0 or frame.rounds_out_of_range(steps)
  }

  claim if result is some(corners) and clear_space == 0.0 { frame.keeps_whole_corners(corners, 0) }
  claim if result is some(corners) and frame.y == 0 and steps % 256 == 0 {
    frame.keeps_whole_corners(corners, steps / 256 * frame.x)
  }

  if clear_space > crop.max_space { return none }

  margin = crop.margin(@direction, crop.steps_in(clear_space))
  proof crop.keeps_the_rules(frame, margin, steps)

  // How far each side is from the origin, in the direction that it faces.
  (left, right) = (margin - @along.low, margin + @along.high)
  (bottom, top) = (margin - @across.low, margin + @across.high)
  (x, y) = (@direction.x, @direction.y)
  [
    try crop.round_out(Direction { x: -x, y: -y }, left, bottom),
    try crop.round_out(Direction { x: y, y: -x }, bottom, right),
    try crop.round_out(Direction { x, y }, right, top),
    try crop.round_out(Direction { x: -y, y: x }, top, left),
  ]
}

fn Rectangle.at(self, along: i128, across: i128) -> Position {
  (x, y) = (F64(@direction.x), F64(@direction.y))
  scale = F64(@direction.dot(@direction))
  Position {
    x: (F64(along) * x - F64(across) * y) / scale,
    y: (F64(along) * y + F64(across) * x) / scale,
  }
}

// Moves a position by some distances along the bottom side and across it.
fn Rectangle.moved(self, from: Position, along: F64, across: F64) -> Position {
  length = @direction.length()
  (cos, sin) = (F64(@direction.x) / length, F64(@direction.y) / length)
  Position { x: from.x + (along * cos - across * sin), y: from.y + (along * sin + across * cos) }
}

// The least rectangle that holds the points and has a side in this direction.
internal fn around(points: [Point], side: Direction) -> Rectangle {
  require not points.is_empty(), side.x != 0 or side.y != 0
  claim result.fits(points) and result.direction == side.nearest_to_level()

  direction = side.nearest_to_level()
  (along, across) = if direction.x <= i32.max_value() {
    extents_in_64_bits(points, direction)
  } else {
    extents(points, direction)
  }

  proof extent_is_in_range(along, points, direction, direction.vector())
  Rectangle { direction, along, across }
}

// How far the points reach along a direction, and across it.
fn extents(points: [Point], direction: Direction) -> (Extent, Extent) {
  require not points.is_empty()
  claim result.0.fits(points, direction.vector())
    and result.1.fits(points, direction.vector().left())

  var left = i128.max_value(), right = i128.min_value()
  var bottom = i128.max_value(), top = i128.min_value()
  for point in points {
    (along, across) = (direction.dot(from_origin(point)), direction.cross(from_origin(point)))
    prove along == direction.vector().level(point)
      and across == direction.vector().left().level(point)
    (left, right) = (min(left, along), max(right, along))
    (bottom, top) = (min(bottom, across), max(top, across))
  }

  proof range_fits(left, right, i128.max_value(), points, direction.vector())
  proof range_fits(bottom, top, i128.max_value(), points, direction.vector().left())
  (Extent { low: left, high: right }, Extent { low: bottom, high: top })
}

// The same, for a direction that's nearest to level, and short.
simd fn extents_in_64_bits(points: [Point], direction: Direction) -> (Extent, Extent) {
  require not points.is_empty(), -direction.x < direction.y <= direction.x <= i32.max_value()
  claim result.0.fits(points, direction.vector())
    and result.1.fits(points, direction.vector().left())

  simd512.enable()

  (x, y) = (i32(direction.x), i32(direction.y))
  var left = Int.max_value(), right = Int.min_value()
  var bottom = Int.max_value(), top = Int.min_value()
  for at, point in points {
    invariant has_range(left, right, Int.max_value(), points, at, direction.vector())
    invariant has_range(bottom, top, Int.max_value(), points, at, direction.vector().left())

    along = Int(x) * point.x + Int(y) * point.y
    across = Int(x) * point.y - Int(y) * point.x
    (left, right) = (min(left, along), max(right, along))
    (bottom, top) = (min(bottom, across), max(top, across))
  }

  proof range_fits(left, right, Int.max_value(), points, direction.vector())
  proof range_fits(bottom, top, Int.max_value(), points, direction.vector().left())
  (Extent { low: left, high: right }, Extent { low: bottom, high: top })
}

internal fn Extent.size(self) -> i128 {
  proved require -(1 << 64) <= @low <= @high <= 1 << 64

  @high - @low
}

internal inline fn Direction.dot(self, other: Direction) -> i128 {
  i128(@x) * other.x + i128(@y) * other.y
}

// Positive if the other direction is to the left of this one.
internal inline fn Direction.cross(self, other: Direction) -> i128 {
  i128(@x) * other.y - i128(@y) * other.x
}

internal inline fn Direction.turned_left(self) -> Direction { Direction { x: -@y, y: @x } }

fn Direction.length(self) -> F64 { F64(@x).hypot(F64(@y)) }

// Turns by right angles until the angle is more than -45 degrees, and at most 45.
internal fn Direction.nearest_to_level(self) -> Direction {
  claim if @x != 0 or @y != 0 { -result.x < result.y <= result.x }

  if -@x < @y <= @x {
    self
  } else if -@y <= @x < @y {
    Direction { x: @y, y: -@x }
  } else if @x <= @y < -@x {
    Direction { x: -@x, y: -@y }
  } else {
    Direction { x: -@y, y: @x }
  }
}

inline fn from_origin(point: Point) -> Direction { Direction { x: point.x, y: point.y } }
