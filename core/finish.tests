import ../tests/plain
import ../tests/samples { Grid, Step, Trace }

test "only a hull in its order is finished" (grid: Grid, steps: List<(Step, Step)>) {
  points = samples.on_grid(grid, steps.first_items(5))
  if is_finished(points) { expect points == plain.hull(points) }
}

test "a hull is finished, but not from another corner, backward or twice round" (
  trace: Trace,
  size: u8,
  seed: Int,
) {
  corners = plain.hull(samples.trace(trace, 1 + seed.floor_mod(1 << 29), size, seed))
  if corners.size < 3 { return }
  expect is_finished(corners)

  at = 1 + seed.floor_mod(corners.size - 1)
  expect not is_finished(corners[at..] + corners[..at])
  expect not is_finished(corners[..1] + corners[1..].reversed())
  expect not is_finished(corners + corners)
  expect not is_finished(corners[..at + 1] + corners[at..])
}

test "a hull encloses what the plain version says" (
  trace: Trace,
  size: u8,
  x: Step,
  y: Step,
  seed: Int,
) {
  points = samples.trace(trace, 4, 1 + size, seed)
  middle = samples.middle(points)
  point = Point { x: middle.x +% i32(x - 3), y: middle.y +% i32(y - 3) }
  corners = plain.hull(points)
  expect encloses(corners, point) == plain.encloses(corners, point)
}
