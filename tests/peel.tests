import ../outline { Point }
import ./plain
import ./samples { Grid, Shape, Step }

fn square_and_specks() -> List<Point> {
  samples.points([(0, 0), (50, 5), (9, 0), (9, 9), (-40, 60), (0, 9), (4, 4), (-30, -70)])
}

fn expect_plain_layers(original: [Point]) {
  var points = copy original, layers = List<List<Point>>()
  peeled = outline.peel_while(edit points, layer => {
    layers.push(copy layer)
    true
  })

  expect layers == plain.layers(original)
  expect peeled == points.size and points == layers.flatten()
}

test "peeling a layer of specks leaves the artwork" {
  var points = square_and_specks()
  expect outline.peel(edit points, 1) == 3
  expect points[..3] == samples.points([(-40, 60), (-30, -70), (50, 5)])
  expect outline.hull(edit points[3..]) == 4
  expect points[3..] == samples.points([(0, 0), (9, 0), (9, 9), (0, 9), (4, 4)])
}

test "peeling no layers changes nothing" {
  var points = square_and_specks()
  expect outline.peel(edit points, 0) == 0 and points == square_and_specks()
}

test "peeling stops when the points run out" {
  var points = square_and_specks()
  expect outline.peel(edit points, 1 << 50) == 8
  expect outline.peel(edit points[..0], 3) == 0
}

test "a corner's duplicate and the middle of an edge are left for the next layer" {
  var points = samples.points([(0, 0), (2, 0), (4, 0), (0, 4), (0, 4)])
  expect outline.peel(edit points, 1) == 3
  expect plain.has_same_points(points[3..], samples.points([(2, 0), (0, 4)]))
}

test "duplicates on a slant come off from both ends, and then singly" {
  var points = samples.points([(2, -1), (4, -2), (0, 0), (2, -1), (0, 0), (2, -1), (2, -1)])
  expect_plain_layers(points)

  (layers, size) = each((1, 2), (2, 4), (3, 5), (4, 6), (5, 7), (99, 7))
  expect outline.peel(edit points, layers) == size
  expect points[..size]
    == samples.points([(0, 0), (4, -2), (0, 0), (2, -1), (2, -1), (2, -1), (2, -1)])[..size]
}

test "the layer that's refused is at the front of the rest" {
  var points = square_and_specks()
  expect outline.peel_while(edit points, layer => layer.any(point => point.x > 9)) == 3
  expect points[3..7] == samples.points([(0, 0), (9, 0), (9, 9), (0, 9)])
}

test "an empty array has no layer to show" {
  var points = List<Point>(), shown = 0
  peeled = outline.peel_while(edit points, _ => {
    shown += 1
    true
  })

  expect peeled == 0 and shown == 0
}

test "peeling can go on after a refusal" {
  var points = List.filled_by(100, k => Point { x: i32(k), y: 0 }), shown = 0
  peeled = outline.peel_while(edit points, _ => {
    shown += 1
    shown <= 30
  })

  expect peeled == 60 and points[60..62] == samples.points([(30, 0), (69, 0)])
  expect outline.peel(edit points[60..], 2) == 4
  expect points[60..64] == samples.points([(30, 0), (69, 0), (31, 0), (68, 0)])
}

test "should_peel can call the package" {
  var points = [i32(5), 15, 10].flat_map(r => samples.points([(r, r), (r, -r), (-r, r), (-r, -r)]))
  peeled = outline.peel_while(edit points, layer => {
    var corners = copy layer
    frame = outline.tightest_rectangle(edit corners) else panic("there are points")
    frame.area() > 100.0
  })

  expect peeled == 8 and points[8..] == samples.points([(-5, -5), (5, -5), (5, 5), (-5, 5)])
}

data Enough {}

test "a failure stops the peeling, and loses no point" {
  var points = square_and_specks()
  expect outline.peel_while(edit points, layer => if layer.size < 4 {
    true
  } else {
    fail Enough {}
  }) fails Enough {}

  expect plain.has_same_points(points, square_and_specks())
}

test "some layers are the plain version's first" (
  grid: Grid,
  steps: List<(Step, Step)>,
  count: Step,
) {
  original = samples.on_grid(grid, steps)
  var points = copy original
  peeled = outline.peel(edit points, count)
  expect points[..peeled] == plain.layers(original).first_items(count).flatten()
  expect plain.has_same_points(points, original)
}

test "all of a shape's layers are the plain version's" (shape: Shape, seed: Int) {
  expect_plain_layers(samples.scatter(shape, samples.radius_for(seed), 40, seed))
}

test "all of a line's layers are the plain version's" (
  grid: Grid,
  steps: List<Step>,
  specks: List<(Step, Step)>,
  tilt: Step,
  count: u8,
) {
  in_line: List<(Step, Step)> = steps.first_items(20)
    .map(step => [(step, 2), (6, step), (step, step), (step, 6 - step)][tilt % 4])
  original = samples.on_grid(grid, in_line.repeat(6) + specks.first_items(2))
  expect_plain_layers(original)

  var points = copy original
  peeled = outline.peel(edit points, count)
  expect points[..peeled] == plain.layers(original).first_items(count).flatten()
  expect plain.has_same_points(points, original)
}
