import ../tests/plain
import ../tests/samples { Shape }

fn is_inside(fence: Fence, corners: [Point]) -> Bool {
  fence.posts().size >= 3 and fence.posts().all(post => plain.encloses(corners, post))
}

test "a fence is a hull" (shape: Shape, seed: Int) {
  posts = copy guess(samples.scatter(shape, samples.radius_for(seed), 400, seed), 2).posts()
  expect posts == plain.hull(posts)
}

test "a hull with many corners gets few posts" {
  corners = plain.sorted_hull(samples.trace(:oval, 1_000_000_000, 2000, 1))
  fence = around(corners, true)
  expect 50 < fence.posts().size <= max_posts and is_inside(fence, corners)
}

test "a filled shape's fence outlasts the layers that it's for" {
  var points = samples.scatter(each(Shape.square, :disc), 1000, 2000, 1)
  fence = guess(points, 4)
  for _ in 0..3 {
    corners = Set.of(plain.sorted_hull(points))
    points.retain(point => not corners.has(point))
  }

  expect is_inside(fence, plain.sorted_hull(points))
}

test "a traced curve's fence is just inside it, even if specks were sampled" {
  curve = samples.arc(785, 0, 4000, 1)
  fence = guess(curve + List.filled(20, Point { x: 600_000, y: 0 }), 4)
  expect fence.is_dense and is_inside(fence, plain.sorted_hull(curve))
}
