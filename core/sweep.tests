import ../tests/plain
import ../tests/samples { Grid, Shape, Step, high, low }

fn expect_no_corner_is_swept(original: [Point], stride: Size) {
  var points = copy original
  kept = sweep_by_sample(edit points, stride)
  expect plain.hull(points[..kept]) == plain.hull(original)
  expect plain.has_same_points(points, original)
}

test "no corner of a shape is swept aside" (shape: Shape, stride: Step, seed: Int) {
  radius = samples.radius_for(seed)
  expect_no_corner_is_swept(samples.scatter(shape, radius, 150, seed), 1 + 3 * stride)
}

// The points are repeated so that each is tested in a block.
test "no corner on a grid is swept aside" (grid: Grid, steps: List<(Step, Step)>, stride: Step) {
  points = samples.on_grid(grid, steps + [(3, 3)]).repeat(block_size)
  expect_no_corner_is_swept(points, 1 + 2 * stride)
}

fn is_boxed(boxes: Boxes, point: Point) -> Bool {
  unboxed_in_block([point; block_size], 0, boxes) == 0
}

// A box that's one too large would seldom lose a corner, so this looks at the boxes themselves.
test "every box is inside its hull" (shape: Shape, size: Step, seed: Int) {
  radius = (samples.radii + [511, 512, 1023])[seed.floor_mod(samples.radii.size + 3)]
  corners = plain.hull(samples.scatter(shape, radius, 1 + size, seed))
  boxes = boxes_inside(corners)
  expect boxes.sizes[column_count - 1] == 0
  for column, box_size in boxes.sizes {
    if box_size == 0 { continue }
    left = corners[0].x + (column << boxes.shift)
    bottom = Int(i32.wrap(boxes.bottoms[column]))
    for x in [left, left + (1 << boxes.shift) - 1] {
      for y in [bottom, bottom + box_size - 1] {
        point = Point { x: i32(x), y: i32(y) }
        expect is_boxed(boxes, point)
        expect plain.encloses(corners, point)
      }
    }
  }
}

test "a point just outside a square, or at the far end of the range, isn't boxed" {
  side = each(i32(1022), 1023, 1024, 2045, 2046, 2047, high - 1)
  boxes = boxes_inside(samples.points([(0, 0), (side, 0), (side, side), (0, side)]))
  expect is_boxed(boxes, Point { x: 0, y: 0 })
  for beyond in [low, -1, side + 1, high] {
    expect not is_boxed(boxes, Point { x: beyond, y: 1 })
    expect not is_boxed(boxes, Point { x: 1, y: beyond })
  }
}

test "the widest hull has boxes too" {
  boxes = boxes_inside(samples.points([(low, low), (high, low), (high, high), (low, high)]))
  expect is_boxed(boxes, Point { x: low, y: low })
    and is_boxed(boxes, Point { x: high, y: high - 1 })
}

test "most of a filled shape is swept aside" {
  var points = samples.scatter(each(Shape.square, :disc), each(200, Int(high)), min_points, 1)
  expect sweep(edit points) < min_points / 6
}

test "an empty box holds nothing" {
  boxes = boxes_inside(samples.points([(5, 5), (9, 5), (9, 9)]))
  expect not is_boxed(boxes, Point { x: each(i32(4), 5, 10), y: each(i32(-1), 0, 1) })
}
