import ../outline { Point }
import ./plain
import ./samples { Grid, Shape, Step, Trace, high, low }

fn corners_of(pairs: [(i32, i32)]) -> List<(i32, i32)> {
  var points = samples.points(pairs)
  corners = outline.hull(edit points)
  points[..corners].map(point => (point.x, point.y))
}

fn expect_plain_hull(original: [Point]) {
  var points = copy original
  corners = outline.hull(edit points)
  expect points[..corners] == plain.hull(original)
  expect plain.has_same_points(points, original)
}

test "corners run counterclockwise from the lowest leftmost point" {
  expect corners_of([(2, 2), (4, 4), (0, 4), (4, 0), (0, 0)]) == [(0, 0), (4, 0), (4, 4), (0, 4)]
}

test "duplicates and the middles of edges aren't corners" {
  expect corners_of([(0, 2), (4, 0), (2, 2), (0, 0), (0, 4), (2, 0), (4, 0), (0, 0)])
    == [(0, 0), (4, 0), (0, 4)]
}

test "points with no area have at most two corners" {
  expect corners_of([]) == []
  expect corners_of([(5, 5)]) == [(5, 5)]
  expect corners_of([(5, 5), (5, 5), (5, 5)]) == [(5, 5)]
  expect corners_of([(1, 9), (1, 5), (1, 2), (1, 9)]) == [(1, 2), (1, 9)]
  expect corners_of([(1, -1), (3, -3), (-2, 2)]) == [(-2, 2), (3, -3)]
}

test "the whole range of coordinates is exact" {
  expect corners_of([(high, high), (0, 0), (low, high), (high, low), (low, low)])
    == [(low, low), (high, low), (high, high), (low, high)]

  // This triangle is as long as any can be, and has an area of only a half.
  expect corners_of([(high, high - 1), (high - 1, high - 2), (low, low)])
    == [(low, low), (high - 1, high - 2), (high, high - 1)]
}

test "every subset of a small grid has the plain version's hull" {
  grid = each(Grid.all)
  for bits in 0..512 { expect_plain_hull(samples.subset(grid, bits)) }
}

test "points on a grid have the plain version's hull" (grid: Grid, steps: List<(Step, Step)>) {
  expect_plain_hull(samples.on_grid(grid, steps))
}

test "any points have the plain version's hull" (points: List<Point>) { expect_plain_hull(points) }

test "shapes of every width have the plain version's hull" (shape: Shape, size: u8, seed: Int) {
  for radius in samples.radii {
    expect_plain_hull(samples.scatter(shape, radius, size, seed))
  }
}

test "points that partition badly have the plain version's hull" {
  (flip_x, flip_y) = (each(i32(1), -1), each(i32(1), -1))
  expect_plain_hull(samples.lopsided(120)
    .map(point => Point { x: point.x * flip_x, y: point.y * flip_y }))
}

test "points that are many enough to be swept have the plain version's hull" {
  expect_plain_hull(samples.scatter(each(Shape.all), 40, 9000, 1))
}

test "outlines have the plain version's hull" (trace: Trace, size: u8, seed: Int) {
  expect_plain_hull(samples.trace(trace, samples.radius_for(seed), size, seed))
  expect_plain_hull(samples.trace(trace, 1 + seed.floor_mod(900), size, seed))
}
