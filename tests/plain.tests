// Slow, obvious versions of what the package does. They share no code with it.

import ../outline { Point }

// Gift wrapping: from each corner, the next is the one that has no point to its right.
pub fn hull(points: [Point]) -> List<Point> {
  first = points.min_by(point => (point.x, point.y)) else return []
  var corners: List<Point> = [], corner = first
  loop {
    corners.push(corner)
    var next = corner
    for point in points {
      side = cross(corner, next, point)
      if side < 0 or (side == 0 and steps(corner, point) > steps(corner, next)) { next = point }
    }

    if next == first { return corners }
    corner = next
  }
}

pub fn layers(points: [Point]) -> List<List<Point>> {
  var rest = copy points, found = List<List<Point>>()
  while not rest.is_empty() {
    corners = hull(rest)
    for corner in corners {
      rest.remove(rest.find(corner) else panic("a corner is a point"))
    }

    found.push(corners)
  }

  found
}

// Whether a point is in or on a hull that has at least three corners.
pub fn encloses(corners: [Point], point: Point) -> Bool {
  for at, corner in corners {
    if cross(corner, corners[(at + 1) % corners.size], point) < 0 { return false }
  }

  corners.size >= 3
}

pub fn has_same_points(a: [Point], b: [Point]) -> Bool {
  a.sorted_by(point => (point.x, point.y)) == b.sorted_by(point => (point.x, point.y))
}

// Positive if b is to the left of a, as seen from the origin.
pub fn cross(origin: Point, a: Point, b: Point) -> i128 {
  (i128(a.x) - origin.x) * (i128(b.y) - origin.y) - (i128(a.y) - origin.y) * (i128(b.x) - origin.x)
}

fn steps(a: Point, b: Point) -> Int { (Int(a.x) - b.x).abs() + (Int(a.y) - b.y).abs() }
