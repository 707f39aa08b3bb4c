import math { pi }
import ../tests/samples { high, low }

// A rectangle of 10 by 5, whose bottom side goes 4 across for every 3 up.
fn tilted(side: Direction = Direction { x: 4, y: 3 }) -> Rectangle {
  around(samples.points([(0, 0), (8, 6), (5, 10), (-3, 4)]), side)
}

fn pairs(corners: [Position]) -> List<(F64, F64)> { corners.map(corner => (corner.x, corner.y)) }

test "a rectangle is measured along its own sides" {
  expect tilted().width() == 10.0 and tilted().height() == 5.0 and tilted().area() == 50.0
  expect (tilted().tilt().to_degrees() - 36.869_897_645_844).abs() < 1e-9
  expect pairs(tilted().corners()) == [(0.0, 0.0), (8.0, 6.0), (5.0, 10.0), (-3.0, 4.0)]
}

test "clear space moves every side out" {
  expect pairs(tilted().corners(5.0)) == [(-1.0, -7.0), (15.0, 5.0), (6.0, 17.0), (-10.0, 5.0)]
}

test "any of its sides gives the same rectangle" {
  (x, y) = each((-3, 4), (-4, -3), (3, -4))
  expect tilted(Direction { x, y }) == tilted()
}

test "a diagonal is tilted by 45 degrees, and never by -45" {
  expect tilted(Direction { x: each(-1, 1), y: each(-1, 1) }).tilt() == pi / 4.0
}

test "it contains its border, and nothing beyond any side" {
  for point in samples.points([(0, 0), (8, 6), (5, 10), (-3, 4), (4, 3), (2, 5)]) {
    expect tilted().contains(point)
  }

  for point in samples.points([(3, 2), (8, 7), (2, 8), (-1, 1)]) {
    expect not tilted().contains(point)
  }
}

test "containing is exact for the longest rectangle" {
  side = Direction { x: Int(high) - low, y: Int(high) - low - 1 }
  line = around(samples.points([(low, low), (high, high - 1)]), side)
  expect line.contains(Point { x: high, y: high - 1 })
  expect not line.contains(Point { x: high - 1, y: high - 2 })
}
