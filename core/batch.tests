import ../tests/plain
import ../tests/samples { Shape, Trace }

fn expect_plain_layers(original: [Point], layers: Size) {
  var points = copy original, peeler = Peeler.new()
  peeled = peeler.peel(edit points, Plan { layers })

  var at: Size = 0
  for size in peeler.sizes[..layers] {
    expect points[at..at + size] == plain.sorted_hull(points[at..])
    at += size
  }

  expect peeled == Peeled { layers, points: at } and plain.has_same_points(points, original)
}

test "a large shape's layers are the plain version's" {
  expect_plain_layers(samples.scatter(each(Shape.all), 300, min_points, 1), 3)
}

test "a long outline's layers are the plain version's" {
  expect_plain_layers(samples.trace(each(Trace.all), 20_000, min_points, 1), 3)
}

// The sample has all four copies of a triangle, so it takes that to be much thicker than it is.
test "layers that go past the fence are the plain version's" {
  triangle = samples.points([(-9000, -9000), (9000, -9000), (0, 9000)])
  var points = samples.scatter(:disc, 100, min_points + 99, 1)
  middle = samples.middle(points)
  for edit point in points {
    point = Point { x: point.x - middle.x, y: point.y - middle.y }
  }

  // These are the very places that get sampled.
  var sampled = List.filled(points.size / 16, middle)
  sweep.take_sample(List.filled_by(points.size, at => Point { x: i32(at), y: 0 }), edit sampled)
  for k in 0..12 { points[sampled[k].x] = triangle[k % 3] }
  expect_plain_layers(points, 6)
}

test "only the layers that enclose every post are counted" {
  squares = [30, 20, 10].flat_map(r => samples.points([
    (i32(-r), i32(-r)),
    (i32(r), i32(-r)),
    (i32(r), i32(r)),
    (i32(-r), i32(r)),
  ]))
  (x, count) = each((0, 3), (10, 3), (11, 2), (20, 2), (21, 1), (31, 0))
  expect count_around(samples.points([(0, 5), (i32(x), 0)]), squares, [4, 4, 4])
    == Peeled { layers: count, points: 4 * count }
}

test "a batch ends with the layer that passes its budget" {
  original = samples.scatter(:disc, 300, min_points, 1)
  var points = copy original, peeler = Peeler.new()
  _ = peeler.peel(edit points, Plan { layers: 9 })

  paid_for = each(0, 1, 3)
  (cost, expected) = (peeler.sizes[..paid_for].sum(), peeler.sizes[..paid_for + 1].sum())
  points = original
  expect peeler.peel(edit points, Plan { layers: 9, point_budget: :up_to(cost) })
    == Peeled { layers: paid_for + 1, points: expected }
}

test "the first batch that may be refused has one layer, and keeps the other points in order" {
  original = samples.arc(380, 0, min_points + 75, 1)
  var points = copy original, peeler = Peeler.new()
  peeled = peeler.peel(edit points, plan_ahead(Peeled {}, points.size))

  corners = plain.sorted_hull(original)
  expect peeled == Peeled { layers: 1, points: corners.size } and points.starts_with(corners)

  taken = Set.of(corners)
  expect points[corners.size..] == original.filter(point => not taken.has(point))
}

test "a batch finds no more hulls than its budget has" {
  var points = List.filled_by(30, k => Point { x: i32(k / 2), y: i32(k % 2) })
  var peeler = Peeler.new()
  expect peeler.peel(edit points, Plan { layers: 9, hull_budget: :up_to(2) })
    == Peeled { layers: 2, points: 8 }
}

test "a line is only folded for enough layers to pay for it" {
  hulls = each(hulls_in_fold, hulls_in_fold + 1)
  var points = List.filled_by(99, k => Point { x: i32(k), y: 0 }), peeler = Peeler.new()
  expect peeler.peel(edit points, Plan { layers: max_layers, hull_budget: :up_to(hulls) })
    == Peeled { layers: hulls, points: 2 * hulls }
  expect peeler.is_folded == (hulls > hulls_in_fold)
}
