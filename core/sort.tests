import ./point { ByRank, ByY, Point }
import ../tests/plain
import ../tests/samples { Grid, Shape, Step }

fn expect_sorted(original: [Point]) {
  for was_uneven in [false, true] {
    var points = copy original
    by_key(edit points, ByRank {}, was_uneven)
    expect points == original.sorted_by(point => (point.x, point.y))

    points = copy original
    by_key(edit points, ByY {}, was_uneven)
    expect points.map(point => point.y).is_sorted() and plain.has_same_points(points, original)
  }
}

test "shapes are sorted by x and then y, or by y" (shape: Shape, size: u8, seed: Int) {
  expect_sorted(samples.scatter(shape, samples.radius_for(seed), size, seed))
}

test "many equal points are sorted" (grid: Grid, steps: List<(Step, Step)>) {
  expect_sorted(samples.on_grid(grid, steps.first_items(8)).repeat(20))
}

// Splitting these one at a time would take far longer than a test may.
test "a long run of equal points, or of points in order, is sorted quickly" {
  step = each(0, 1, -1)
  expect_sorted(List.filled_by(50_000, at => Point { x: i32(at * step), y: -1 }))
}
