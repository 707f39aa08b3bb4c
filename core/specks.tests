import ../tests/plain
import ../tests/samples { Grid, Step }

fn expect_plain_specks(original: [Point], gap: Gap, speck_size: SpeckSize, marks: [Point]) {
  var points = copy original
  count = set_aside(edit points, gap, speck_size, marks)
  expect plain.has_same_points(points[..count], plain.specks(original, gap, speck_size, marks))
  expect plain.has_same_points(points, original)
}

test "the specks of a dusty page are the plain version's" (gap: Step, size: u8, seed: Int) {
  (points, marks) = samples.dusty_page(gap, 80, seed)
  expect_plain_specks(points, gap, size % 24, marks)
}

test "specks are exact at the ends of the range" (
  grid: Grid,
  steps: List<(Step, Step)>,
  marked: (Step, Step)?,
  size: Step,
  seed: Int,
) {
  marks = samples.on_grid(grid, if marked is some(step) { [step] } else { [] })
  expect_plain_specks(
    samples.on_grid(grid, steps.first_items(20)),
    samples.gap_for(seed),
    size,
    marks,
  )
}

// There's room for 64 verdicts, so pieces and cells run on from one round into the next.
test "specks that are found in rounds are the plain version's" (gap: Step, size: u8, seed: Int) {
  var (points, marks) = samples.dusty_page(gap, 220, seed)
  expected = plain.specks(points, gap, size % 40, marks)

  var known = [Block.new(); 1]
  grid.arrange(edit points, gap)
  grid.arrange(edit marks, gap)
  artwork = sift(
    edit known,
    edit points,
    gap,
    size % 40,
    marks,
    proof_only(Scan { points, gap, speck_size: size % 40, marks }),
  )
  expect plain.has_same_points(points[artwork..], expected)
}

test "a chain of the largest size is a speck, and a longer one isn't" {
  (x, y) = each((1, 0), (0, 1), (-1, 1))
  length = each(max_speck_size, max_speck_size + 1)
  var points = List.filled_by(length, k => Point { x: i32(3 * k * x), y: i32(3 * k * y) })
  expect set_aside(edit points, 3, max_speck_size, []) == if length == 1000 { 1000 } else { 0 }
}
