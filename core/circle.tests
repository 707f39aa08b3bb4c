import ../tests/plain
import ../tests/samples { Shape }

fn arranged(original: [Point], center: Point) -> List<Point> {
  var points = copy original, room = List.filled(original.size, Slot.blank())
  arrange(edit points, center, edit room)
  points
}

test "no point is lost" (points: List<Point>, center: Point, shape: Shape, seed: Int) {
  original = points + [center] + samples.scatter(shape, samples.radius_for(seed), 300, seed)
  expect plain.has_same_points(arranged(original, center), original)
}

test "a shuffled ring comes out counterclockwise from the left" {
  ring = samples.arc(7853, 0, 400, 1)
  points = arranged(ring.sorted_by(point => point.y), Point { x: 0, y: 0 })
  start = ring.find(points[0]) else panic("it's one of them")
  expect points == ring[start..] + ring[..start] and points[0].x < -499_900
}
