// Slow, obvious versions of what the package does. They share no code with it.

import big { Integer }
import ../outline { Point }

// Gift wrapping: from each corner, the next is the one that has no point to its right.
pub fn hull(points: [Point]) -> List<Point> {
  first = points.min_by(point => (point.x, point.y)) else return []
  var corners: List<Point> = [], corner = first
  loop {
    corners.push(corner)
    var next = corner
    for point in points {
      side = cross(corner, next, point)
      if side < 0 or (side == 0 and steps(corner, point) > steps(corner, next)) { next = point }
    }

    if next == first { return corners }
    corner = next
  }
}

// Andrew's monotone chain, for inputs that are too large for gift wrapping.
pub fn sorted_hull(points: [Point]) -> List<Point> {
  var ordered = points.sorted_by(point => (point.x, point.y))
  ordered.dedup()
  if ordered.size <= 1 { ordered } else { half_hull(ordered) + half_hull(ordered.reversed()) }
}

fn half_hull(points: [Point]) -> List<Point> {
  var corners = List<Point>()
  for point in points {
    while corners.size >= 2
        and cross(corners[corners.size - 2], corners[corners.size - 1], point) <= 0 {
      _ = corners.pop()
    }

    corners.push(point)
  }

  _ = corners.pop()
  corners
}

pub fn layers(points: [Point]) -> List<List<Point>> {
  var rest = copy points, found = List<List<Point>>()
  while not rest.is_empty() {
    corners = hull(rest)
    for corner in corners {
      rest.remove(rest.find(corner) else panic("a corner is a point"))
    }

    found.push(corners)
  }

  found
}

// Whether a point is in or on a hull that has at least three corners.
pub fn encloses(corners: [Point], point: Point) -> Bool {
  for at, corner in corners {
    if cross(corner, corners[(at + 1) % corners.size], point) < 0 { return false }
  }

  corners.size >= 3
}

pub fn touch(a: Point, b: Point, gap: Int) -> Bool {
  (Int(a.x) - b.x).abs() <= gap and (Int(a.y) - b.y).abs() <= gap
}

// Grows each piece by trying every other point against each of its own.
pub fn specks(points: [Point], gap: Int, speck_size: Int, marks: [Point]) -> List<Point> {
  var rest = copy points, found = List<Point>()
  while rest.pop() is some(first) {
    var piece: List<Point> = [first], done = 0
    while done < piece.size {
      member = piece[done]
      piece.extend(rest.filter(point => touch(member, point, gap)))
      rest.retain(point => not touch(member, point, gap))
      done += 1
    }

    is_saved = marks.any(mark => piece.any(point => touch(mark, point, gap)))
    if not is_saved and Set.of(piece).size <= speck_size { found.append(piece) }
  }

  found
}

pub fn has_same_points(a: [Point], b: [Point]) -> Bool {
  a.sorted_by(point => (point.x, point.y)) == b.sorted_by(point => (point.x, point.y))
}

// Positive if b is to the left of a, as seen from the origin.
pub fn cross(origin: Point, a: Point, b: Point) -> i128 {
  (i128(a.x) - origin.x) * (i128(b.y) - origin.y) - (i128(a.y) - origin.y) * (i128(b.x) - origin.x)
}

fn steps(a: Point, b: Point) -> Int { (Int(a.x) - b.x).abs() + (Int(a.y) - b.y).abs() }

// A rectangle with a side in the direction (x, y). Each pair is a lowest and a highest value.
pub data Fit { x: Int, y: Int, along: (i128, i128), across: (i128, i128) }

// Tries a side on the line through every two points, and a level one, and so needs no hull.
pub fn tightest(points: [Point]) -> Fit? {
  if points.is_empty() { return none }
  var best = fit(points, 1, 0)
  for a in points {
    for b in points {
      (x, y) = (Int(b.x) - a.x, Int(b.y) - a.y)
      for (turned_x, turned_y) in [(x, y), (-y, x)] {
        if not (-turned_x < turned_y <= turned_x) { continue }
        candidate = fit(points, turned_x / x.gcd(y), turned_y / x.gcd(y))
        if is_better(candidate, best) { best = candidate }
      }
    }
  }

  best
}

fn fit(points: [Point], x: Int, y: Int) -> Fit {
  along = points.map(point => i128(x) * point.x + i128(y) * point.y).sorted()
  across = points.map(point => i128(x) * point.y - i128(y) * point.x).sorted()
  last = points.size - 1
  Fit { x, y, along: (along[0], along[last]), across: (across[0], across[last]) }
}

fn is_better(a: Fit, b: Fit) -> Bool {
  (scaled_area(a, b).compare(scaled_area(b, a)), i128(a.y.abs()) * b.x, -a.y)
    < (0, i128(b.y.abs()) * a.x, -b.y)
}

// An area, times the squared lengths of both directions.
fn scaled_area(a: Fit, other: Fit) -> Integer {
  Integer.from_i128(a.along.1 - a.along.0)
    .mul(Integer.from_i128(a.across.1 - a.across.0))
    .mul(Integer.from_i128(i128(other.x) * other.x + i128(other.y) * other.y))
}

// Whether a point is on or beyond two sides that clear space has moved out, and less than 2 from
// where they meet. `first` and `second` are how far it's beyond them before they move, times their
// direction's length, and `norm` is the square of that length. This is exact for any float.
pub fn is_just_outside(first: i128, second: i128, norm: i128, space: F64) -> Bool {
  // Everything is scaled by the power of two that makes the clear space whole.
  (fraction, exponent) = space.frexp()
  shift = Size(53 - exponent)
  s = Integer.from_float(fraction.ldexp(53)) else panic("it's finite")
  (a, b) = (Integer.from_i128(first).shl(shift), Integer.from_i128(second).shl(shift))
  n = Integer.from_i128(norm)
  moved = s.pow(2).mul(n)
  if [a, b].any(gap => gap.sign() < 0 or gap.pow(2).compare(moved) < 0) { return false }

  // (a - s√n)² + (b - s√n)² < 4n, with the root taken to the right side and squared away.
  left = a.pow(2).add(b.pow(2)).add(moved.mul_int(2)).sub(n.shl(2 * shift + 2))
  left.sign() < 0 or left.pow(2).compare(a.add(b).pow(2).mul(moved).mul_int(4)) < 0
}
