import random
import ../outline { Direction, Point, Rectangle }
import ./plain { Fit }
import ./samples { Grid, Shape, Step, high, low }

fn tightest(pairs: [(i32, i32)]) -> Rectangle { samples.frame_of(samples.points(pairs)) }

fn expect_plain_rectangle(original: [Point]) {
  var points = copy original
  found = outline.tightest_rectangle(edit points).map(rectangle => Fit {
    x: rectangle.direction.x,
    y: rectangle.direction.y,
    along: (rectangle.along.low, rectangle.along.high),
    across: (rectangle.across.low, rectangle.across.high),
  })

  expect found == plain.tightest(original)
}

test "a tilted bar gets its own tilt" {
  found = tightest([(5, 10), (0, 0), (2, 5), (8, 6), (-3, 4)])
  expect found.direction == Direction { x: 4, y: 3 }
  expect found.width() == 10.0 and found.height() == 5.0
}

test "a rectangle leaves the hull in front" {
  var points = samples.points([(5, 10), (0, 0), (2, 5), (8, 6), (-3, 4)])
  found = outline.tightest_rectangle(edit points) else panic("there are points")
  expect found.width() == 10.0 and found.height() == 5.0
  expect points == samples.points([(-3, 4), (0, 0), (8, 6), (5, 10), (2, 5)])
}

test "of rectangles that tie, the nearest to level wins, and then the counterclockwise one" {
  expect tightest([(0, 0), (4, 0), (0, 3)]).direction == Direction { x: 1, y: 0 }
  expect tightest([(0, 5), (-1, 0), (0, -5), (1, 0)]).direction == Direction { x: 5, y: 1 }
}

test "points with no area have a rectangle with none" {
  expect_plain_rectangle([])
  dot = tightest([(7, -2), (7, -2)])
  expect dot.width() == 0.0 and dot.height() == 0.0 and dot.tilt() == 0.0
  upright = tightest([(3, 1), (3, 9), (3, 4)])
  expect upright.width() == 0.0 and upright.height() == 8.0 and upright.tilt() == 0.0
}

test "the whole range of coordinates fits" {
  found = tightest([(low, low), (high, low), (high, high), (low, high)])
  expect found.width() == 4_294_967_295.0 and found.height() == 4_294_967_295.0
}

// The areas around these differ by less than a float can tell.
test "near ties between huge rectangles are decided exactly" (a: Step, b: Step, c: Step, d: Step) {
  expect_plain_rectangle(samples.points([
    (i32(low + a), low),
    (high, i32(low + b)),
    (i32(high - c), high),
    (low, i32(high - d)),
  ]))
}

test "every subset of a small grid has the plain version's rectangle" {
  grid = each(Grid.all)
  for bits in 0..512 { expect_plain_rectangle(samples.subset(grid, bits)) }
}

test "points on a grid have the plain version's rectangle" (grid: Grid, steps: List<(Step, Step)>) {
  expect_plain_rectangle(samples.on_grid(grid, steps.first_items(12)))
}

test "shapes have the plain version's rectangle" (shape: Shape, size: Step, seed: Int) {
  expect_plain_rectangle(samples.scatter(shape, samples.radius_for(seed), 3 + 2 * size, seed))
}

// This doesn't assume that the best rectangle has a side through two of the points.
test "no rectangle at another tilt is smaller" (shape: Shape, seed: Int) {
  var points = samples.scatter(shape, 200, 30, seed)
  found = outline.tightest_rectangle(edit points) else panic("there are points")
  for degrees in 0..90 {
    (sin, cos) = (F64(degrees).to_radians().sin(), F64(degrees).to_radians().cos())
    offsets = points.map(point => (F64(point.x - points[0].x), F64(point.y - points[0].y)))
    along = offsets.map(((x, y)) => x * cos + y * sin).sorted()
    across = offsets.map(((x, y)) => y * cos - x * sin).sorted()
    expect found.area() <= (along[29] - along[0]) * (across[29] - across[0]) + 1e-6
  }
}

// Mirroring makes rectangles tie. The larger radii are too wide to be estimated.
test "symmetric shapes have the plain version's rectangle" (size: Step, seed: Int) {
  for radius in [3, 200, 8000, 1_000_000, high] {
    var rng = random.new(seed)
    half = List.filled_by(1 + size, _ => {
      Point { x: i32(rng.between(0, radius)), y: i32(rng.between(-radius, radius)) }
    })

    expect_plain_rectangle(half + half.map(point => Point { x: -point.x, y: point.y }))
  }
}
