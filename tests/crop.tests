import random
import sim
import tasks
import ../outline { Point }
import ./plain
import ./samples { Grid, Shape, Step, block, frame_of, high, low }

fn crop(points: [Point], space: F64 = 0.0) -> List<(i32, i32)>? {
  corners = try frame_of(points).whole_corners(space)
  corners.map(corner => (corner.x, corner.y))
}

fn expect_near(points: [Point], space: F64, exact: [(F64, F64)]) {
  corners = crop(points, space) else panic("they're in range")
  for at, (x, y) in corners {
    expect (F64(x) - exact[at].0).hypot(F64(y) - exact[at].1) < 2.0
  }
}

test "a level rectangle's corners stay where they are" {
  expect crop(block()) == [(0, 0), (19, 0), (19, 9), (0, 9)]
  expect crop(block(), 5.0) == [(-5, -5), (24, -5), (24, 14), (-5, 14)]
}

test "a tilted rectangle's whole corners stay where they are" {
  points = samples.points([(20, 50), (50, 100), (0, 0), (-30, 40), (80, 60)])
  expect crop(points) == [(0, 0), (80, 60), (50, 100), (-30, 40)]
}

test "a fraction of clear space is rounded up" {
  expect_near(block(), 4.75, [(-4.75, -4.75), (23.75, -4.75), (23.75, 13.75), (-4.75, 13.75)])
  expect crop(block(), each(4.0.nextafter(5.0), 4.25, 4.75)) == crop(block(), 5.0)
  expect crop(block(), 5e-324) == crop(block(), 1.0)
}

test "a tilted rectangle has clear space" {
  points = samples.points([(0, 0), (100, 10), (97, 40), (-3, 30)])
  exact = [(-8.955, -10.945), (110.945, 1.045), (105.955, 50.945), (-13.945, 38.955)]
  expect_near(points, 10.0, exact)
}

test "points with no area have a crop with none" {
  expect crop(samples.points([(7, -3)])) == [(7, -3), (7, -3), (7, -3), (7, -3)]
  expect crop(samples.points([(0, 0), (3, 1), (6, 2)])) == [(0, 0), (6, 2), (6, 2), (0, 0)]
}

test "the whole range fits, but not with any clear space" {
  ends = [(low, low), (high, low), (high, high), (low, high)]
  expect crop(samples.points(ends)) == copy ends[..]
  expect crop(samples.points(ends), each(1.0, 1e-9)) is none
}

test "one side that's out of range leaves no answer" {
  dot = samples.points([each((low + 1, 0), (high - 1, 0), (0, low + 1), (0, high - 1))])
  expect crop(dot, 1.0) is not none
  expect crop(dot, 2.0) is none
}

test "a tilted corner can be out of range though every point is in it" {
  expect crop(samples.points([(low, low), (high, high), (0, 9)])) is none
}

test "rounding outward can leave the range though every exact corner is in it" {
  points = samples.points([
    (high - 14, high - 13),
    (high - 4, high - 16),
    (high - 4, high - 2),
    (high - 8, high - 1),
  ])
  margins = frame_of(points).corners().map(corner => F64(high) - max(corner.x, corner.y)).sorted()
  expect (margins[0] - 0.147).abs() < 0.001
  expect crop(points) is none
}

test "the widest clear space that fits has an answer" {
  dot = samples.points([(0, 0)])
  expect crop(dot, F64(high)) == [(-high, -high), (high, -high), (high, high), (-high, high)]
  expect crop(dot, F64(high) + each(0.5, 1.0, 1.5)) is none
}

test "a vast clear space has no answer, and isn't refused" {
  expect crop(block(), each(1e12, F64.max_value())) is none
}

test "a negative, infinite or NaN clear space is refused, but not minus zero" {
  expect crop(block(), -0.0) == crop(block())
  space = each(-1.0, -5e-324, F64.infinity(), -F64.infinity(), F64.nan())
  sim.allow_panics(1)
  expect tasks.isolated(() => crop(block(), space)) fails _
}

test "a crop holds the points that the nearest whole corners would cut off" {
  points = samples.points([(0, 0), (100, 10), (45, 8)])
  nearest = samples.points([(0, 0), (100, 10), (100, 13), (0, 3)])
  for at, corner in frame_of(points).corners() {
    expect corner.x.round() == F64(nearest[at].x) and corner.y.round() == F64(nearest[at].y)
  }

  expect not plain.encloses(nearest, points[2])
  corners = frame_of(points).whole_corners() else panic("they're in range")
  expect points.all(point => plain.encloses(corners, point))
}

fn expect_good_crop(points: [Point], space: F64) {
  frame = frame_of(points)
  floats = frame.corners(space)
  corners = frame.whole_corners(space) else {
    expect floats.any(corner => max(corner.x.abs(), corner.y.abs()) > F64(high - 2))
    return
  }

  (x, y) = (i128(frame.direction.x), i128(frame.direction.y))
  for at, corner in corners {
    (along, across) = (x * corner.x + y * corner.y, x * corner.y - y * corner.x)
    first = if at is 0 | 3 { frame.along.low - along } else { along - frame.along.high }
    second = if at is 0 | 1 { frame.across.low - across } else { across - frame.across.high }
    expect plain.is_just_outside(first, second, x * x + y * y, space)
    expect (F64(corner.x) - floats[at].x).hypot(F64(corner.y) - floats[at].y) < 2.0
  }

  expect points.all(point => plain.encloses(corners, point))
  if space == 0.0 {
    for at, (along, across) in [
      (frame.along.low, frame.across.low),
      (frame.along.high, frame.across.low),
      (frame.along.high, frame.across.high),
      (frame.along.low, frame.across.high),
    ] {
      (exact_x, exact_y, norm) = (along * x - across * y, along * y + across * x, x * x + y * y)
      if exact_x % norm == 0 and exact_y % norm == 0 {
        expect corners[at].x == exact_x / norm and corners[at].y == exact_y / norm
      }
    }
  }
}

// A short direction has the coarsest steps between whole points.
test "thin triangles at every small tilt have a good crop" {
  (x, y) = (each(1..7), each(-6..7))
  for tip in samples.points([(0, 0), (1, 0), (0, 1), (2, -1), (1, 3)]) {
    points = samples.points([(0, 0), (i32(5 * x), i32(5 * y))]) + [tip]
    for space in [0.0, 1e-9, 0.2, 0.5, 0.707, 0.708, 1.0, 1.415, 5.0] {
      expect_good_crop(points, space)
    }
  }
}

test "shapes have a good crop" (shape: Shape, seed: Int) {
  var rng = random.new(seed)
  for radius in samples.radii {
    points = samples.scatter(shape, radius, 8, seed)
    for most in [0.0, 3.0, 1e9] { expect_good_crop(points, most * rng.float()) }
  }
}

test "any clear space has a good crop" (
  grid: Grid,
  first: (Step, Step),
  rest: List<(Step, Step)>,
  space: F64,
) {
  // The other clear spaces are refused, which is tested above.
  if space.is_finite() {
    expect_good_crop(samples.on_grid(grid, [first] + rest), space.abs())
  }
}

test "a long direction keeps a wide clear space exactly" {
  points = samples.points([(-1_000_000_000, -999_999_999), (1_000_000_001, 1_000_000_000), (0, 9)])
  expect crop(points, 8e8) is not none
  expect_good_crop(points, each(0.0, 0.001, 799_999_999.999))
}
