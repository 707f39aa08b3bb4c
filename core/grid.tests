import random
import ../tests/plain
import ../tests/samples { Grid, Step }

// The positions of each cell's points.
fn cells_of(points: [Point], gap: Gap) -> List<(Size, Size)> {
  var cells = List<(Size, Size)>(), start: Size = 0
  while start < points.size {
    cells.push((start, cell_end(points, start, gap)))
    start = cell_end(points, start, gap)
  }

  cells
}

fn expect_plain_neighbors(original: [Point], gap: Gap) {
  var points = copy original
  arrange(edit points, gap)
  expect plain.has_same_points(points, original)

  cells = cells_of(points, gap)
  expect cells.sum(((start, end)) => count_different(points[start..end])) == Set.of(points).size
  for (start, end) in cells {
    cell = points[start..end]
    expect cell.all(a => cell.all(b => plain.touch(a, b, gap)))

    var expected = points.size
    for (from, to) in reverse cells {
      if points[from..to].any(a => cell.any(b => plain.touch(a, b, gap))) { expected = from }
      expect next_touching(points, from, cell, gap) == expected
    }
  }
}

test "the cells that touch are those that have points that do" (gap: Step, seed: Int) {
  var rng = random.new(seed)
  reach = (gap + 1) * rng.between(1, 4)
  points = List.filled_by(24, _ => {
    Point { x: i32(rng.between(-reach, reach)), y: i32(rng.between(-reach, reach)) }
  })

  expect_plain_neighbors(points, gap)
}

test "touching is exact at the ends of the range" (
  grid: Grid,
  steps: List<(Step, Step)>,
  seed: Int,
) {
  expect_plain_neighbors(samples.on_grid(grid, steps.first_items(16)), samples.gap_for(seed))
}
