import ../tests/plain
import ../tests/samples { Grid, Step, Trace }

// Peels through a pool of some size, and returns how many layers came off.
fn expect_plain_layers(original: [Point], room: Size, center: Point) -> Size {
  var points = copy original, sizes = [0; 6]
  var pool = List.filled(room, Slot.blank())
  var slabs = List.filled(2, Slab.new())
  done = peel(edit pool, edit slabs, edit points, center, edit sizes, :unlimited)

  var at: Size = 0
  for size in sizes[..done] {
    expect points[at..at + size] == plain.sorted_hull(points[at..])
    at += size
  }

  expect plain.has_same_points(points, original)
  done
}

test "an outline's layers are the plain version's, in a pool of any size" (
  trace: Trace,
  room: u8,
  seed: Int,
) {
  points = samples.trace(trace, [9, 60, 1_000_000, samples.high][seed.floor_mod(4)], 300, seed)
  _ = expect_plain_layers(points, 2 * room, samples.middle(points))
}

test "points that are really at the center aren't lost with the holes" (
  grid: Grid,
  steps: List<(Step, Step)>,
) {
  points = samples.on_grid(grid, steps.first_items(30) + [(3, 3)]).repeat(3)
  _ = expect_plain_layers(points, 200, points[points.size - 1])
}

// The long sides lose nothing, so their slabs are remembered, until the pool has to be emptied.
test "a slab that's remembered gives its points to later layers" {
  side = List.filled_by(2500, k => Point { x: i32(k - 1250), y: -2000 })
  top = side.reversed().map(point => Point { x: point.x, y: 2000 })
  specks =
    List.filled_by(8, k => Point { x: i32(3000 + k) * i32(1 - 2 * (k % 2)), y: i32(-3000 - k) })
  expect expect_plain_layers(side + top + specks, each(90, 9000), Point { x: 0, y: 0 }) == 6
}

test "peeling stops at the first layer that leaves out the center" {
  squares = List
    .filled_by(6, k => i32(10 * k + 10))
    .flat_map(r => samples.points([(-r, -r), (r, -r), (r, r), (-r, r)]))
  expect expect_plain_layers(squares, 99, Point { x: 40, y: 0 }) == 3
  expect expect_plain_layers(squares, 99, Point { x: 41, y: 0 }) == 2
  expect expect_plain_layers(squares, 99, Point { x: 50, y: 50 }) == 1
}

// Both slabs are listed, and the lists wear out and are made again.
test "a dense arc's layers are the plain version's" {
  arc = samples.arc(each(1, 4), each(0, 2), 2 * slab_size, 1)
  points = arc + samples.points([(-9000, -9000), (9000, -9000), (0, 9000)]).repeat(6)
  expect expect_plain_layers(points, each(450, 9000), Point { x: 0, y: 0 }) == 6
}
