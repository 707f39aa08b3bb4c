// What it means for a point to be within the hull of some others, for claims about the steps that
// set points aside. Such a point can go, since the others have the same hull without it.

import ../point { Point }
import ./rules { turn }

// The points p where `x * p.x + y * p.y <= limit`.
pub spec data HalfPlane { x: Int, y: Int, limit: Int }

// Positive for a point that's outside.
pub spec fn HalfPlane.excess(self, point: Point) -> Int {
  opaque

  @x * point.x + @y * point.y - @limit
}

pub spec fn HalfPlane.holds(self, points: [Point]) -> Bool {
  every point in points { @excess(point) <= 0 }
}

// No line separates the point from the others.
pub spec fn is_within(point: Point, others: [Point]) -> Bool {
  opaque

  every half: HalfPlane {
    if half.holds(others) { half.excess(point) <= 0 }
  }
}

pub spec fn covers(outer: [Point], points: [Point]) -> Bool {
  every point in points { is_within(point, outer) }
}

pub proof fn covers_itself(points: [Point]) { claim covers(points, points) }

pub proof fn within_through(point: Point, middle: [Point], outer: [Point]) {
  require is_within(point, middle), covers(outer, middle)
  claim is_within(point, outer)
}

pub proof fn covers_through(outer: [Point], middle: [Point], points: [Point]) {
  require covers(outer, middle), covers(middle, points)
  claim covers(outer, points)
}

// Any point is a weighted mean of a triangle's corners, whose weights are these areas.
pub proof fn weighted_mean(half: HalfPlane, a: Point, b: Point, c: Point, point: Point) {
  claim turn(a, b, c) * half.excess(point)
    == turn(b, c, point) * half.excess(a)
      + turn(c, a, point) * half.excess(b)
      + turn(a, b, point) * half.excess(c)
}

// Whether a point is in or on a counterclockwise triangle that has an area.
pub spec fn is_in_triangle(point: Point, a: Point, b: Point, c: Point) -> Bool {
  turn(a, b, c) > 0 and turn(a, b, point) >= 0 and turn(b, c, point) >= 0 and turn(c, a, point) >= 0
}

pub proof fn within_triangle(point: Point, a: Point, b: Point, c: Point, outer: [Point]) {
  require is_in_triangle(point, a, b, c)
  require is_within(a, outer), is_within(b, outer), is_within(c, outer)
  claim is_within(point, outer)

  prove every half: HalfPlane {
    if half.holds(outer) { half.excess(point) <= 0 }
  } by {
    weighted_mean(half, a, b, c, point)
  }
}

// The position of the first of the points that are farthest out.
pub spec fn HalfPlane.first_farthest(self, points: [Point]) -> Int {
  opaque

  require points.size > 0
  claim 0 <= result < points.size
  claim every point in points { @excess(point) <= @excess(points[result]) }
  claim every at in 0..result { @excess(points[at]) < @excess(points[result]) }

  last = points.size - 1
  if last == 0 { return 0 }
  earlier = @first_farthest(points[..last])
  if @excess(points[last]) > @excess(points[earlier]) { last } else { earlier }
}

// Whether these are rising positions in a list of this size.
pub spec fn are_places(places: [i32], size: Int) -> Bool {
  (every place in places { 0 <= place < size }) and every later in 0..places.size {
    every earlier in 0..later { places[earlier] < places[later] }
  }
}

// The points at some places, and one more.
pub spec fn picked(points: [Point], places: [i32], center: Point) -> [Point] {
  opaque

  claim result.size == places.size + 1 and result[places.size] == center
  claim every at, place in places {
    if 0 <= place < points.size { result[at] == points[place] }
  }

  places.map(place => points.get(place) else center) + [center]
}

// Whether a point is on or to the left of an edge that isn't upright, and level with it in x. That
// is above an edge that goes right, and below one that goes left.
pub spec fn is_inside_edge(point: Point, start: Point, end: Point) -> Bool {
  start.x != end.x
    and min(start.x, end.x) <= point.x <= max(start.x, end.x)
    and turn(start, end, point) >= 0
}

proof fn inside_edge(half: HalfPlane, point: Point, start: Point, end: Point) {
  require is_inside_edge(point, start, end), half.excess(start) <= 0, half.excess(end) <= 0
  require if start.x < end.x { half.y <= 0 } else { half.y >= 0 }
  claim half.excess(point) <= 0

  (before, after) = (Int(point.x) - start.x, Int(end.x) - point.x)
  prove (before + after) * half.excess(point)
    == after * half.excess(start) + before * half.excess(end) + half.y * turn(start, end, point)
}

// A point that's above one edge and below another is within their ends.
pub proof fn within_edges(point: Point, a: Point, b: Point, c: Point, d: Point, outer: [Point]) {
  require is_inside_edge(point, a, b), is_inside_edge(point, c, d), (a.x < b.x) != (c.x < d.x)
  require is_within(a, outer), is_within(b, outer), is_within(c, outer), is_within(d, outer)
  claim is_within(point, outer)

  prove every half: HalfPlane {
    if half.holds(outer) { half.excess(point) <= 0 }
  } by {
    // The half-plane's border faces one edge or the other.
    if (a.x < b.x) == (half.y <= 0) {
      inside_edge(half, point, a, b)
    } else {
      inside_edge(half, point, c, d)
    }
  }
}

pub proof fn covers_members(outer: [Point], points: [Point]) {
  require every point in points { outer.has(point) }
  claim covers(outer, points)
}

// What some points cover, any list that has them all covers too.
pub proof fn covers_more(outer: [Point], middle: [Point], points: [Point]) {
  require covers(middle, points), every point in middle { outer.has(point) }
  claim covers(outer, points)
}

pub proof fn covers_reordered(outer: [Point], points: [Point], reordered: [Point]) {
  require is_permutation(points, reordered) or is_permutation(reordered, points),
    covers(outer, points)
  claim covers(outer, reordered)
}
