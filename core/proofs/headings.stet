// Where the calipers' markers belong. Each edge gets a heading, which is a whole number that grows
// with its angle, so that a marker's place is a matter of comparing those.

import ../point { Point }
import ./edges { edge_at, has_edges }
import ./measure { Vector, reach }
import ./polygon { corner_at }

// A right angle. Two edges that aren't parallel differ by at least one part in this many.
const quarter: i128 = 1 << 66

spec fn is_edge(way: Vector) -> Bool {
  not way.is_zero() and way.x.abs() < 1 << 32 and way.y.abs() < 1 << 32
}

spec fn quadrant(way: Vector) -> Int {
  if way.x > 0 and way.y >= 0 { 0 } else if way.y > 0 { 1 } else if way.x < 0 { 2 } else { 3 }
}

// The angle of a direction in the first quadrant, measured along a diamond.
spec fn slope(way: Vector) -> Int {
  opaque

  claim 0 <= result < quarter

  if way.x > 0 and way.y >= 0 { quarter * way.y / (way.x + way.y) } else { 0 }
}

spec fn angle(way: Vector) -> Int {
  quadrant(way) * quarter + slope(way.turned(4 - quadrant(way)))
}

proof fn slopes_compare(a: Vector, b: Vector) {
  require is_edge(a), is_edge(b), quadrant(a) == 0, quadrant(b) == 0
  claim if a.cross(b) >= 0 { slope(a) + Int(a.cross(b) > 0) <= slope(b) }

  (first, second) = (a.x + a.y, b.x + b.y)
  prove slope(a) * first <= quarter * a.y and quarter * b.y < (slope(b) + 1) * second
  product_grows(first, second, 1 << 33, 1 << 33)
  is_more(slope(b) + 1 - slope(a), first * second, a.cross(b))
}

proof fn is_more(count: Int, size: Int, cross: Int) {
  require count * size > quarter * cross, 0 < size <= quarter
  claim if cross >= 0 { count > Int(cross > 0) }
}

spec fn angle_from(a: Vector, b: Vector) -> Int { (angle(b) - angle(a)).floor_mod(4 * quarter) }

proof fn angles_compare(a: Vector, b: Vector) {
  require is_edge(a), is_edge(b)
  claim (a.cross(b) > 0) == (0 < angle_from(a, b) < 2 * quarter)
  claim (a.cross(b) < 0) == (angle_from(a, b) > 2 * quarter)

  (u, v) = (a.turned(4 - quadrant(a)), b.turned(4 - quadrant(b)))
  slopes_compare(u, v)
  slopes_compare(v, u)
  prove u.dot(v) > 0 and v.cross(u) == -u.cross(v)
}

proof fn turning_adds_angle(way: Vector, quarters: Int) {
  require is_edge(way), 0 <= quarters < 4
  claim is_edge(way.turned(quarters))
  claim angle(way.turned(quarters)) == (angle(way) + quarters * quarter).floor_mod(4 * quarter)
}

// An edge's angle, with a whole turn for each that the edges before it have made.
spec fn heading(corners: [Point], at: Int) -> Int {
  opaque

  require corners.size > 0, at >= 0

  if at == 0 { return angle(edge_at(corners, 0)) }
  heading(corners, at - 1) + angle_from(edge_at(corners, at - 1), edge_at(corners, at))
}

proof fn heading_is_angle(corners: [Point], at: Int) {
  require has_edges(corners), at >= 0
  decreases at
  claim is_edge(edge_at(corners, at))
    and heading(corners, at).floor_mod(4 * quarter) == angle(edge_at(corners, at))

  if at > 0 { heading_is_angle(corners, at - 1) }
}

proof fn heading_steps(corners: [Point], at: Int) {
  require has_edges(corners), at >= 0
  claim 0 < heading(corners, at + 1) - heading(corners, at) <= 2 * quarter

  edges.about_turn(corners, at)
  angles_compare(edge_at(corners, at), edge_at(corners, at + 1))
}

proof fn headings_grow(corners: [Point], earlier: Int, later: Int) {
  require has_edges(corners), 0 <= earlier <= later
  decreases later
  claim heading(corners, earlier) + later - earlier <= heading(corners, later)

  if earlier < later {
    headings_grow(corners, earlier, later - 1)
    heading_steps(corners, later - 1)
  }
}

// The rectangle on an edge has three other sides. Side 1 is ahead, 2 is opposite and 3 is behind.
// This is the direction that one of them faces.
pub spec fn facing(corners: [Point], at: Int, side: Int) -> Vector {
  require corners.size > 0, at >= 0

  edge_at(corners, at).turned(side - 1)
}

// Whether the edge that leaves a marker has turned past a side of the rectangle on an edge.
pub spec fn has_reached(corners: [Point], at: Int, side: Int, marker: Int) -> Bool {
  opaque

  corners.size > 0
    and at >= 0
    and marker >= 0
    and heading(corners, marker) >= heading(corners, at) + side * quarter
}

// Whether a marker has yet to go beyond the first corner that touches a side.
pub spec fn is_not_past(corners: [Point], at: Int, side: Int, marker: Int) -> Bool {
  marker >= 0 and not has_reached(corners, at, side, marker - 1)
}

// Whether a marker is far enough round to climb straight to a side.
pub spec fn can_climb(corners: [Point], at: Int, side: Int, marker: Int) -> Bool {
  is_not_past(corners, at, side, marker) and match side {
    1 => marker >= at
    2 => marker > at
    else => has_reached(corners, at, 2, marker)
  }
}

pub spec fn is_in_place(corners: [Point], at: Int, side: Int, marker: Int) -> Bool {
  is_not_past(corners, at, side, marker) and has_reached(corners, at, side, marker)
}

// A marker climbs until it has reached its side, and that's within a lap.
pub proof fn climbs(corners: [Point], at: Int, side: Int, marker: Int) {
  require has_edges(corners), at >= 0, 1 <= side <= 3, can_climb(corners, at, side, marker)
  claim marker <= at + corners.size
  claim if facing(corners, at, side).dot(edge_at(corners, marker)) > 0 {
    can_climb(corners, at, side, marker + 1) and marker < at + corners.size
  } else {
    is_in_place(corners, at, side, marker)
  }

  is_within_a_lap(corners, at, side, marker)
  prove heading(corners, marker) > heading(corners, at) + (side - 2) * quarter

  if marker > 0 { heading_steps(corners, marker - 1) } else { headings_grow(corners, 0, at) }
  slope_follows_heading(corners, at, side, marker)
  if not has_reached(corners, at, side, marker) { is_within_a_lap(corners, at, side, marker + 1) }
}

proof fn is_within_a_lap(corners: [Point], at: Int, side: Int, marker: Int) {
  require has_edges(corners), at >= 0, 1 <= side <= 3, is_not_past(corners, at, side, marker)
  claim marker <= at + corners.size

  lap = at + corners.size
  heading_is_angle(corners, at)
  heading_is_angle(corners, lap)
  headings_grow(corners, at, lap)
  prove heading(corners, lap) >= heading(corners, at) + 4 * quarter
}

proof fn slope_follows_heading(corners: [Point], at: Int, side: Int, marker: Int) {
  require has_edges(corners), at >= 0, 1 <= side <= 3, marker >= 0

  spec left = heading(corners, at) + side * quarter - heading(corners, marker)
  spec gain = facing(corners, at, side).dot(edge_at(corners, marker))
  claim if 0 < left < 2 * quarter { gain > 0 }
  claim if 0 <= left <= 2 * quarter { gain >= 0 }
  claim if -2 * quarter <= left <= 0 { gain <= 0 }

  (edge, along) = (edge_at(corners, marker), edge_at(corners, at).turned(side))
  heading_is_angle(corners, at)
  heading_is_angle(corners, marker)
  turning_adds_angle(edge_at(corners, at), side)
  angles_compare(edge, along)
  prove gain == edge.cross(along)
}

// A marker that's in place touches its side.
pub proof fn touches(corners: [Point], at: Int, side: Int, marker: Int) {
  require has_edges(corners), at >= 0, 1 <= side <= 3, is_in_place(corners, at, side, marker)

  spec way = facing(corners, at, side)
  claim at < marker <= at + corners.size
  claim way.level(corner_at(corners, marker)) == reach(corners, way)

  is_within_a_lap(corners, at, side, marker)
  heading_steps(corners, marker - 1)
  slope_follows_heading(corners, at, side, marker - 1)
  slope_follows_heading(corners, at, side, marker)
  edges.is_a_peak(corners, marker, way)
}

// Markers never have to move back, for a later edge or a later side.
pub proof fn stays_behind(
  corners: [Point],
  at: Int,
  side: Int,
  marker: Int,
  later: Int,
  later_side: Int,
) {
  require has_edges(corners),
    0 <= at <= later,
    side <= later_side,
    is_not_past(corners, at, side, marker)
  claim is_not_past(corners, later, later_side, marker)
}

// What a marker has reached, it has for an earlier edge too, and so has any later marker.
pub proof fn stays_ahead(
  corners: [Point],
  at: Int,
  side: Int,
  marker: Int,
  earlier: Int,
  later: Int,
) {
  require has_edges(corners),
    0 <= earlier <= at,
    0 <= marker <= later,
    has_reached(corners, at, side, marker)
  claim has_reached(corners, earlier, side, later)

  headings_grow(corners, earlier, at)
  headings_grow(corners, marker, later)
}

// So a side is touched somewhere between a marker that isn't past it and one that has reached it.
pub proof fn touches_between(corners: [Point], at: Int, side: Int, from: Int, to: Int) {
  require has_edges(corners), at >= 0, 1 <= side <= 3, to >= 0
  require is_not_past(corners, at, side, from), has_reached(corners, at, side, to)
  decreases to

  spec way = facing(corners, at, side)
  claim any marker in from..to + 1 { way.level(corner_at(corners, marker)) == reach(corners, way) }

  if is_not_past(corners, at, side, to) {
    touches(corners, at, side, to)
  } else {
    touches_between(corners, at, side, from, to - 1)
  }
}
