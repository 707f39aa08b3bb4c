import ../tests/plain
import ../tests/samples { Grid, Shape, Step, high, low }

fn expect_no_corner_is_swept(original: [Point], stride: Size) {
  var points = copy original
  kept = sweep_by_sample(edit points, min(points.size / stride, max_sample))
  expect plain.hull(points[..kept]) == plain.hull(original)
  expect plain.has_same_points(points, original)
}

test "no corner of a shape is swept aside" (shape: Shape, stride: Step, seed: Int) {
  radius = samples.radius_for(seed)
  expect_no_corner_is_swept(samples.scatter(shape, radius, 150, seed), 1 + 3 * stride)
}

// The points are repeated so that each is tested in a run.
test "no corner on a grid is swept aside" (grid: Grid, steps: List<(Step, Step)>, stride: Step) {
  points = samples.on_grid(grid, steps + [(3, 3)]).repeat(run_size)
  expect_no_corner_is_swept(points, 1 + 2 * stride)
}

test "no corner of a shape that comes row by row is swept aside" (shape: Shape, seed: Int) {
  points = samples.scatter(shape, samples.radius_for(seed), 40, seed).sorted_by(point => point.y)
  expect_no_corner_is_swept(points.flat_map(point => List.filled(run_size / 2, point)), 37)
}

fn is_boxed(boxes: Boxes, point: Point) -> Bool {
  is_alone_boxed = unboxed_in_block([point; block_size], 0, boxes) == 0
  expect is_run_boxed([point; run_size], 0, boxes) == is_alone_boxed
  is_alone_boxed
}

test "a run isn't boxed if any one of its points is outside" {
  boxes = boxes_inside(samples.points([(0, -90), (90, 0), (0, 90), (-90, 0)]))
  var run = List.filled_by(run_size, k => Point { x: i32(k % 8), y: i32(k / 8) })
  expect is_run_boxed(run, 0, boxes)
  strays = samples.points([(50, 50), (-50, -50), (0, high), (low, 0)])
  run[each(0..run_size)] = strays[each(0..4)]
  expect not is_run_boxed(run, 0, boxes)
}

// A box that's one too large would seldom lose a corner, so this looks at the boxes themselves.
test "every box is inside its hull" (shape: Shape, size: Step, seed: Int) {
  radius = (samples.radii + [511, 512, 1023])[seed.floor_mod(samples.radii.size + 3)]
  corners = plain.hull(samples.scatter(shape, radius, 1 + size, seed))
  boxes = boxes_inside(corners)
  expect boxes.sizes[column_count - 1] == 0
  for column, box_size in boxes.sizes {
    if box_size == 0 { continue }
    left = corners[0].x + (column << boxes.shift)
    bottom = Int(i32.wrap(boxes.bottoms[column]))
    for x in [left, left + (1 << boxes.shift) - 1] {
      for y in [bottom, bottom + box_size - 1] {
        point = Point { x: i32(x), y: i32(y) }
        expect is_boxed(boxes, point)
        expect plain.encloses(corners, point)
      }
    }
  }
}

test "a point just outside a square, or at the far end of the range, isn't boxed" {
  side = each(i32(1022), 1023, 1024, 2045, 2046, 2047, high - 1)
  boxes = boxes_inside(samples.points([(0, 0), (side, 0), (side, side), (0, side)]))
  expect is_boxed(boxes, Point { x: 0, y: 0 })
  for beyond in [low, -1, side + 1, high] {
    expect not is_boxed(boxes, Point { x: beyond, y: 1 })
    expect not is_boxed(boxes, Point { x: 1, y: beyond })
  }
}

test "the widest hull has boxes too" {
  boxes = boxes_inside(samples.points([(low, low), (high, low), (high, high), (low, high)]))
  expect is_boxed(boxes, Point { x: low, y: low })
    and is_boxed(boxes, Point { x: high, y: high - 1 })
}

test "most of a filled shape is swept aside" {
  var points = samples.scatter(each(Shape.square, :disc), each(200, Int(high)), min_points, 1)
  expect sweep(edit points) < min_points / 6
}

test "an empty box holds nothing" {
  boxes = boxes_inside(samples.points([(5, 5), (9, 5), (9, 9)]))
  expect not is_boxed(boxes, Point { x: each(i32(4), 5, 10), y: each(i32(-1), 0, 1) })
}

test "a crowd of a corner's duplicates is swept aside" {
  var points = samples.lopsided(min_points)[16..].list()
  expect sweep(edit points) < min_points / 4
}
