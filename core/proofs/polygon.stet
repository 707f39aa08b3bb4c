// Whole hulls, for claims about the code that finds them: how two chains make one, and why that is
// what the spec's rules ask for.

import ../point { Point }
import ./chain { are_beyond, is_beyond, is_convex, path, progress, rises }
import ./cover { HalfPlane, covers, is_within }
import ./rules { turn }

// Whether these are the corners of their own hull, in order.
pub spec fn is_polygon(corners: [Point]) -> Bool {
  opaque

  rules.is_hull(corners, corners)
}

// Whether the first `size` points are the hull of them all.
pub spec fn starts_with_hull(points: [Point], size: Int) -> Bool {
  0 <= size <= points.size and is_polygon(points[..size]) and covers(points[..size], points)
}

// What's within some points is on the left of any line that they're all on the left of.
pub proof fn stays_left(point: Point, outer: [Point], start: Point, end: Point) {
  require is_within(point, outer), every other in outer { turn(start, end, other) >= 0 }
  claim turn(start, end, point) >= 0

  (x, y) = (Int(end.y) - start.y, Int(start.x) - end.x)
  half = HalfPlane { x, y, limit: x * start.x + y * start.y }
  prove every other: Point { half.excess(other) == -turn(start, end, other) }
  prove half.holds(outer)
}

proof fn stays_in_box(point: Point, outer: [Point], low: Point, high: Point) {
  require is_within(point, outer)
  require every other in outer { low.x <= other.x <= high.x and low.y <= other.y <= high.y }
  claim low.x <= point.x <= high.x and low.y <= point.y <= high.y

  prove HalfPlane { x: 1, y: 0, limit: high.x }.holds(outer)
  prove HalfPlane { x: 0, y: 1, limit: high.y }.holds(outer)
  prove HalfPlane { x: -1, y: 0, limit: -Int(low.x) }.holds(outer)
  prove HalfPlane { x: 0, y: -1, limit: -Int(low.y) }.holds(outer)
}

pub proof fn nothing_is_within_nothing(point: Point, outer: [Point]) {
  require is_within(point, outer)
  claim outer.size > 0

  prove HalfPlane { x: 0, y: 0, limit: -1 }.excess(point) > 0
}

pub proof fn has_corners(points: [Point], size: Int) {
  require starts_with_hull(points, size)
  claim (size == 0) == (points.size == 0)

  if points.size > 0 { nothing_is_within_nothing(points[0], points[..size]) }
}

// The corner at a position, which may be in a later lap.
pub spec fn corner_at(corners: [Point], at: Int) -> Point {
  require corners.size > 0, at >= 0

  corners[at % corners.size]
}

pub proof fn turns_left(corners: [Point], at: Int) {
  require is_polygon(corners), corners.size >= 3, 0 <= at < corners.size
  claim turn(corners[at], corner_at(corners, at + 1), corner_at(corners, at + 2)) > 0
}

pub proof fn has_no_duplicates(corners: [Point]) {
  require is_polygon(corners)
  claim every later in 0..corners.size {
    every earlier in 0..later { corners[earlier] != corners[later] }
  }
}

proof fn encloses_what_it_covers(corners: [Point], point: Point) {
  require is_polygon(corners), is_within(point, corners)
  claim rules.encloses(corners, point)

  nothing_is_within_nothing(point, corners)
  if corners.size <= 2 {
    (a, b) = (corners[0], corners[corners.size - 1])
    chain.turns_agree(b, a, point)
    stays_left(point, corners, a, b)
    stays_in_box(
      point,
      corners,
      Point { x: min(a.x, b.x), y: min(a.y, b.y) },
      Point { x: max(a.x, b.x), y: max(a.y, b.y) },
    )
  }
}

// A polygon that covers the points keeps the spec's rules.
pub proof fn keeps_the_rules(points: [Point], size: Int) {
  require starts_with_hull(points, size)
  claim rules.is_hull(points[..size], points)

  prove every point in points { rules.encloses(points[..size], point) } by {
    encloses_what_it_covers(points[..size], point)
  }
}

proof fn progress_grows(points: [Point], way: Bool, earlier: Int, later: Int) {
  require is_convex(points, way), 0 <= earlier < later < points.size
  decreases later
  claim progress(way, points[earlier]) < progress(way, points[later])

  if earlier < later - 1 { progress_grows(points, way, earlier, later - 1) }
}

// If the steps from a to b and from b to c go one way and turn left, and the first doesn't get
// nearer to an edge's outside, then nor does the second. The same holds backward.
proof fn keeps_turning(way: Bool, start: Point, end: Point, a: Point, b: Point, c: Point) {
  require progress(way, start) < progress(way, end),
    progress(way, a) < progress(way, b) < progress(way, c)
  require turn(a, b, c) > 0
  claim if turn(start, end, a) <= turn(start, end, b) { turn(start, end, b) < turn(start, end, c) }
  claim if turn(start, end, c) <= turn(start, end, b) { turn(start, end, b) < turn(start, end, a) }

  chain.turn_along(way, start, end, a, b, c)
}

// A convex path only gets deeper inside each of its edges, as it leaves either end of it.
proof fn deepens(points: [Point], way: Bool, edge: Int, at: Int) {
  require is_convex(points, way), 0 <= edge < points.size - 1, 0 <= at < points.size
  decreases (at - edge).abs()

  spec start = points[edge]
  spec end = points[edge + 1]
  claim turn(start, end, points[at]) >= 0
  claim if at > edge {
    turn(start, end, points[at - 1]) <= turn(start, end, points[at])
  }

  claim if at <= edge {
    turn(start, end, points[at + 1]) <= turn(start, end, points[at])
  }

  if at > edge + 1 {
    deepens(points, way, edge, at - 1)
    keeps_turning(way, start, end, points[at - 2], points[at - 1], points[at])
  } else if at < edge {
    deepens(points, way, edge, at + 1)
    keeps_turning(way, start, end, points[at], points[at + 1], points[at + 2])
  }
}

// The other half's corners are inside each of this half's edges too.
proof fn holds_the_other_half(points: [Point], way: Bool, edge: Int, point: Point) {
  require is_convex(points, way), 0 <= edge < points.size - 1

  spec first = points[0]
  spec last = points[points.size - 1]

  require is_beyond(point, last, first), way == rises(first, last)

  claim turn(points[edge], points[edge + 1], point) >= 0

  (start, end) = (points[edge], points[edge + 1])
  deepens(points, way, edge, 0)
  deepens(points, way, edge, points.size - 1)
  is_not_negative(
    turn(start, end, point),
    turn(start, end, first),
    turn(start, end, last),
    progress(way, point) - progress(way, first),
    progress(way, last) - progress(way, point),
    turn(first, point, last),
    progress(way, end) - progress(way, start),
  )
}

proof fn is_not_negative(
  middle: Int,
  first: Int,
  last: Int,
  before: Int,
  after: Int,
  bend: Int,
  scale: Int,
) {
  require bend * scale == before * (last - middle) - (middle - first) * after
  require first >= 0, last >= 0, before > 0, after > 0, bend < 0, scale > 0
  claim middle >= 0
}

// Each edge of one half has every corner of both on its left.
proof fn half_holds_all(
  first: Point,
  corners: [Point],
  last: Point,
  others: [Point],
  edge: Int,
  point: Point,
) {
  spec half = path(first, corners, last)

  require is_convex(half, rises(first, last)),
    are_beyond(others, last, first),
    0 <= edge <= corners.size
  require half.has(point) or others.has(point)

  claim turn(half[edge], half[edge + 1], point) >= 0

  if half.find(point) is some(at) {
    deepens(half, rises(first, last), edge, at)
  } else {
    holds_the_other_half(half, rises(first, last), edge, point)
  }
}

// Where one half ends and the other begins, the path turns left.
proof fn turns_at_end(first: Point, last: Point, before: Point, after: Point) {
  require before == first or is_beyond(before, first, last),
    after == first or is_beyond(after, last, first)
  require before != first or after != first
  claim turn(before, last, after) > 0

  way = rises(first, last)
  chain.is_positive(
    turn(before, last, after),
    progress(way, last) - progress(way, first),
    progress(way, last) - progress(way, before),
    turn(first, last, after),
    -turn(first, last, before),
    progress(way, last) - progress(way, after),
  )
}

// The lower half, which ends at `middle`, and the upper one make a polygon.
pub proof fn halves_join(corners: [Point], middle: Int) {
  require 0 < middle < corners.size

  spec first = corners[0]
  spec last = corners[middle]
  spec lower = corners[1..middle]
  spec upper = corners[middle + 1..]

  require rises(first, last), are_beyond(lower, first, last), are_beyond(upper, last, first)
  require is_convex(path(first, lower, last), true), is_convex(path(last, upper, first), false)

  claim is_polygon(corners)

  (size, out, home) = (corners.size, path(first, lower, last), path(last, upper, first))
  prove every at in 1..middle { is_beyond(corners[at], first, last) }

  prove every at in middle + 1..size { is_beyond(corners[at], last, first) }

  prove every later in 0..size {
    every earlier in 0..later { corners[later] != corners[earlier] }
  } by {
    chain.turns_agree(first, last, corners[later])
    if later <= middle {
      progress_grows(out, true, earlier, later)
    } else if earlier >= middle {
      progress_grows(home, false, earlier - middle, later - middle)
    }
  }

  prove every corner in corners { (first.x, first.y) <= (corner.x, corner.y) }
  if size > 2 {
    prove every at in 0..size {
      every point in corners { turn(corners[at], corners[(at + 1) % size], point) >= 0 }
    } by {
      if at < middle {
        half_holds_all(first, lower, last, upper, at, point)
      } else {
        half_holds_all(last, upper, first, lower, at - middle, point)
      }
    }

    turns_at_end(first, last, corners[middle - 1], home[1])
    turns_at_end(last, first, corners[size - 1], corners[1])
    prove every at in 0..size {
      turn(corners[at], corners[(at + 1) % size], corners[(at + 2) % size]) > 0
    } by {
      if at + 2 <= middle {
        prove turn(out[at], out[at + 1], out[at + 2]) > 0
      } else if middle <= at < size - 1 {
        prove turn(home[at - middle], home[at - middle + 1], home[at - middle + 2]) > 0
      }
    }
  }
}

// Once a convex path stops getting farther outside the edge that joins its ends, it comes nearer.
proof fn comes_back(points: [Point], way: Bool, at: Int) {
  require is_convex(points, way), 0 < at < points.size - 1

  spec (first, last) = (points[0], points[points.size - 1])

  require turn(first, last, points[at - 1]) <= turn(first, last, points[at])
  decreases points.size - at

  claim turn(first, last, points[at]) < 0

  keeps_turning(way, first, last, points[at - 1], points[at], points[at + 1])
  if at + 2 < points.size { comes_back(points, way, at + 1) }
}

proof fn bulges(points: [Point], way: Bool, at: Int) {
  require is_convex(points, way), 0 < at < points.size - 1

  spec (first, last) = (points[0], points[points.size - 1])

  decreases at

  claim is_beyond(points[at], first, last)

  progress_grows(points, way, at, points.size - 1)
  if at > 1 { bulges(points, way, at - 1) }
  if turn(first, last, points[at - 1]) <= turn(first, last, points[at]) {
    comes_back(points, way, at)
  }
}

// Whether a path turns left at b, and doesn't turn there from leftward to rightward.
pub spec fn goes_on_round(a: Point, b: Point, c: Point) -> Bool {
  turn(a, b, c) > 0 and (a.x < b.x or c.x <= b.x)
}

proof fn keeps_falling(a: Point, b: Point, c: Point) {
  require goes_on_round(a, b, c)
  claim a != b and b != c and (rises(a, b) or rises(c, b))

  if not rises(a, b) and b.x == c.x { prove turn(a, b, c) == (Int(b.x) - a.x) * (Int(c.y) - b.y) }
}

// How many steps a path rises for.
spec fn rising_steps(ring: [Point], count: Int) -> Int {
  require 0 <= count < ring.size
  claim 0 <= result <= count and every at in 0..result { rises(ring[at], ring[at + 1]) }
  claim result == count or not rises(ring[result], ring[result + 1])

  if count == 0 { return 0 }
  earlier = rising_steps(ring, count - 1)
  if earlier == count - 1 and rises(ring[earlier], ring[count]) { count } else { earlier }
}

// A path that goes on round until it's back at its start is a polygon.
pub proof fn goes_once_round(corners: [Point]) {
  require corners.size >= 3

  spec size = corners.size

  require every at in 2..size { goes_on_round(corners[at - 2], corners[at - 1], corners[at]) }
  require goes_on_round(corners[size - 2], corners[size - 1], corners[0])

  claim is_polygon(corners)

  ring = corners + [corners[0]]
  middle = rising_steps(ring, size)
  prove every at in 2..size + 1 { goes_on_round(ring[at - 2], ring[at - 1], ring[at]) }
  prove every at in 1..size {
    ring[at - 1] != ring[at]
      and ring[at] != ring[at + 1]
      and (rises(ring[at - 1], ring[at]) or rises(ring[at + 1], ring[at]))
  } by {
    keeps_falling(ring[at - 1], ring[at], ring[at + 1])
  }

  prove every at in middle..size { rises(ring[at + 1], ring[at]) }

  (out, home) = (ring[..middle + 1], ring[middle..])
  prove is_convex(out, true) and is_convex(home, false)
  if middle < size { progress_grows(home, false, 0, size - middle) }

  (first, last, lower, upper) =
    (corners[0], corners[middle], corners[1..middle], corners[middle + 1..])
  prove every at in 0..lower.size { is_beyond(lower[at], first, last) } by {
    bulges(out, true, at + 1)
  }

  prove every at in 0..upper.size { is_beyond(upper[at], last, first) } by {
    bulges(home, false, at + 1)
  }

  halves_join(corners, middle)
}
