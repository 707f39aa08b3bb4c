// A rectangle's floats are checked against the points, and not against its exact parts.

import math { pi }
import sim
import tasks
import ../outline { Point, Position }
import ./samples { Shape, frame_of, high, low }

// This is about twenty of a float's steps, at the ends of the range.
const tolerance = 1e-5

data Sides { left: F64, right: F64, bottom: F64, top: F64 }

// Where a position is once the page has been turned to undo a tilt.
fn leveled(position: Position, tilt: F64) -> Position {
  Position {
    x: position.x * tilt.cos() + position.y * tilt.sin(),
    y: position.y * tilt.cos() - position.x * tilt.sin(),
  }
}

fn sides_of(points: [Point], tilt: F64) -> Sides {
  turned = points.map(point => leveled(Position { x: F64(point.x), y: F64(point.y) }, tilt))
  (xs, ys) = (turned.map(place => place.x).sorted(), turned.map(place => place.y).sorted())
  Sides { left: xs[0], right: xs[xs.size - 1], bottom: ys[0], top: ys[ys.size - 1] }
}

fn expect_clear_space(points: [Point], space: F64) {
  frame = frame_of(points)
  sides = sides_of(points, frame.tilt())
  (left, right) = (sides.left - space, sides.right + space)
  (bottom, top) = (sides.bottom - space, sides.top + space)
  for at, (x, y) in [(left, bottom), (right, bottom), (right, top), (left, top)] {
    corner = leveled(frame.corners(space)[at], frame.tilt())
    expect (corner.x - x).hypot(corner.y - y) <= tolerance + 1e-14 * space
  }
}

test "at its tilt, the points are as wide and as high as it says" (shape: Shape, seed: Int) {
  for radius in samples.radii {
    points = samples.scatter(shape, radius, 12, seed)
    frame = frame_of(points)
    sides = sides_of(points, frame.tilt())
    expect -pi / 4.0 < frame.tilt() <= pi / 4.0
    expect (frame.width() - (sides.right - sides.left)).abs() <= tolerance
    expect (frame.height() - (sides.top - sides.bottom)).abs() <= tolerance
    expect (frame.area() - frame.width() * frame.height()).abs() <= 1e-14 * frame.area()
  }
}

test "the corners leave just the clear space that's asked for" (shape: Shape, seed: Int) {
  points = samples.scatter(shape, samples.radius_for(seed), 12, seed)
  for space in [0.0, 0.25, 30.0, 1e9] { expect_clear_space(points, space) }
}

test "a vast clear space around the longest rectangle has corners" {
  expect_clear_space(samples.points([(low, low), (high, high - 1)]), 1e290)
}

test "any clear space is either refused or left" (shape: Shape, seed: Int, space: F64) {
  points = samples.scatter(shape, samples.radius_for(seed), 12, seed)
  if space < 0.0 or not space.is_finite() {
    sim.allow_panics(1)
    expect tasks.isolated(() => frame_of(points).corners(space)) fails _
  } else {
    // A corner is farther out than a side, so near the largest float it may round to infinity.
    expect frame_of(points)
      .corners(space)
      .all(corner => not corner.x.is_nan() and not corner.y.is_nan())
    expect_clear_space(points, space / 2.0)
  }
}
