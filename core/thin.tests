import ../tests/plain
import ../tests/samples { Grid, Shape, Step, Trace, high, low }

fn expect_no_corner_is_dropped(original: [Point], center: Point) {
  var points = copy original
  kept = thin(edit points, center)
  expect plain.hull(points[..kept] + [center]) == plain.hull(original + [center])
  expect plain.has_same_points(points, original)
}

test "no corner of a traced shape is dropped" (trace: Trace, size: u8, seed: Int) {
  points = samples.trace(trace, samples.radius_for(seed), 1 + size, seed)
  expect_no_corner_is_dropped(points, samples.middle(points))
  expect_no_corner_is_dropped(points, points[seed.floor_mod(points.size)])
}

test "no corner of a scattered shape is dropped" (shape: Shape, size: u8, seed: Int) {
  points = samples.scatter(shape, [3, 200, reach / 2, reach][seed.floor_mod(4)], 1 + size, seed)
  expect_no_corner_is_dropped(points, samples.middle(points))
}

test "no corner on a grid is dropped" (
  grid: Grid,
  steps: List<(Step, Step)>,
  center: (Step, Step),
) {
  points = samples.on_grid(grid, steps.first_items(40)).repeat(8)
  expect_no_corner_is_dropped(points, samples.on_grid(grid, [center])[0])
}

// The arc is far from the center, so each stretch gets an anchor of its own.
test "no corner of a distant arc is dropped" (step: u8, wobble: Step, seed: Int) {
  var points = samples.arc(step, wobble, 200, seed)
  center = Point { x: 0, y: 0 }
  points[seed.floor_mod(points.size)] = center
  expect_no_corner_is_dropped(points, center)
}

test "offsets at the limit of reach, or that would wrap, lose no corner" {
  far = each(i32(reach - 1), reach, reach + 1)
  ring = samples.points([(-far, -far), (far, -far), (1, 0), (far, far), (-far, far), (0, 1)])
  expect_no_corner_is_dropped(ring.repeat(8) + ring[2..3], Point { x: 0, y: 0 })

  ends = samples.points([(high, -9), (low, 0), (high, 9), (high - 9, 0)])
  expect_no_corner_is_dropped(ends.repeat(12), Point { x: high - 5, y: 0 })
}

test "little but corners is left of an outline, whichever way it's traced" {
  var points = samples.arc(3, 0, 2 * max_stretch, 1)
  if each(false, true) { points.reverse() }
  expect thin(edit points, Point { x: 0, y: 0 }) < 2 * plain.hull(points).size
}

fn posts_on(list: Shortlist) -> List<Point> {
  numbers = List.filled_by(list.size, number => number)
  numbers.filter(number => list.places[number] >= post_flag).map(number => list.point(number))
}

test "whatever is left off a list is within the hull of its posts and the center" (
  step: Step,
  wobble: Step,
  holes: List<u16>,
  seed: Int,
) {
  center = Point { x: 0, y: 0 }
  var points = samples.arc(step, wobble, max_stretch, seed)
  if seed % 2 == 0 { points.reverse() }
  for at in holes { points[at % max_stretch] = center }

  var bench = Bench.new(), list = Shortlist.new()
  if not bench.make_list(points, center, edit list) { return }

  var left_off = copy points
  for number in 0..list.size {
    place = list.places[number] & ~post_flag
    expect list.point(number) == points[place]
    left_off[place] = center
  }

  posts = posts_on(list) + [center]
  expect plain.sorted_hull(posts + left_off) == plain.sorted_hull(posts)
}

test "a traced arc has a list, which holds until a post is taken" {
  var bench = Bench.new(), list = Shortlist.new()
  expect bench.make_list(samples.arc(2, 0, max_stretch, 1), Point { x: 0, y: 0 }, edit list)
  numbers = List.filled_by(list.size, number => number)
  expect numbers.count(number => not list.take_out(number).1) == block_count + 2
}
