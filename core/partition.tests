import ../tests/plain
import ../tests/samples { Shape, Trace }

test "the hull is the same wherever sorting takes over" (shape: Shape, limit: u8, seed: Int) {
  for radius in samples.radii {
    original = samples.scatter(shape, radius, 60, seed)
    var points = copy original
    corners = hull_within(edit points, limit)
    expect points[..corners] == plain.hull(original)
    expect plain.has_same_points(points, original)
  }
}

// Sorting leaves the points behind the corners in another order than partitioning does.
fn is_partly_sorted(original: [Point]) -> Bool {
  var limited = copy original, unlimited = copy original
  _ = hull(edit limited)
  _ = hull_within(edit unlimited, Int.max_value())
  limited != unlimited
}

test "sorting takes over only when partitions go badly" {
  expect is_partly_sorted(samples.lopsided(120))
  expect not is_partly_sorted(samples.scatter(each(Shape.ring, :disc), 1_000_000, 2000, 1))
}

test "an outline that's in order, or nearly, has the plain version's hull" (
  trace: Trace,
  size: u8,
  seed: Int,
) {
  radius = samples.radius_for(seed)
  var original = samples.trace(trace, radius, 1 + size, seed)
  if each(false, true) { original.swap(0, seed.floor_mod(original.size)) }
  var points = copy original
  corners = hull(edit points)
  expect points[..corners] == plain.hull(original)
  expect plain.has_same_points(points, original)
}
