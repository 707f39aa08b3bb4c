// Half of a hull, or a part of one, for claims about the code that finds it.
//
// The lower half rises in rank from the first corner to the last, and the upper half falls back.

import ../point { Point }
import ./cover { HalfPlane, covers, is_inside_edge, is_within }
import ./rules { turn }

// A number that grows along a rising chain, or else along a falling one.
pub spec fn progress(rises: Bool, point: Point) -> Int {
  rank = Int(point.x) * (1 << 32) + point.y
  if rises { rank } else { -rank }
}

pub spec fn rises(start: Point, end: Point) -> Bool { progress(true, start) < progress(true, end) }

// Whether a point is outside an edge, and between its ends by rank.
pub spec fn is_beyond(point: Point, start: Point, end: Point) -> Bool {
  way = rises(start, end)
  turn(start, end, point) < 0 and progress(way, start) < progress(way, point) < progress(way, end)
}

pub spec fn are_beyond(points: [Point], start: Point, end: Point) -> Bool {
  every point in points { is_beyond(point, start, end) }
}

// Whether a path goes one way by rank, and turns left at each point.
pub spec fn is_convex(path: [Point], way: Bool) -> Bool {
  (every at in 1..path.size { progress(way, path[at - 1]) < progress(way, path[at]) })
    and every at in 2..path.size { turn(path[at - 2], path[at - 1], path[at]) > 0 }
}

pub spec fn path(start: Point, corners: [Point], end: Point) -> [Point] {
  opaque

  claim result.size == corners.size + 2 and result[0] == start and result[corners.size + 1] == end
  claim every at in 0..corners.size { result[at + 1] == corners[at] }
  claim every at in 1..corners.size + 1 { result[at] == corners[at - 1] }

  [start] + corners + [end]
}

// Whether these are the corners between an edge's ends, of the hull of those and the points.
pub spec fn is_chain(start: Point, corners: [Point], end: Point, points: [Point]) -> Bool {
  is_convex(path(start, corners, end), rises(start, end))
    and covers(path(start, corners, end), points)
}

pub proof fn turns_agree(a: Point, b: Point, c: Point) {
  claim turn(a, b, c) == turn(b, c, a) and turn(a, b, c) == turn(c, a, b)
  claim turn(a, b, c) == -turn(b, a, c) and turn(a, b, c) == -turn(a, c, b)
  claim turn(a, b, a) == 0 and turn(a, b, b) == 0 and turn(a, a, b) == 0
}

// A turn can be measured by progress along any edge, and by depth inside it.
pub proof fn turn_along(way: Bool, start: Point, end: Point, a: Point, b: Point, c: Point) {
  claim turn(a, b, c) * (progress(way, end) - progress(way, start))
    == (progress(way, b) - progress(way, a)) * (turn(start, end, c) - turn(start, end, b))
      - (turn(start, end, b) - turn(start, end, a)) * (progress(way, c) - progress(way, b))
}

pub proof fn is_positive(result: Int, scale: Int, a: Int, b: Int, c: Int, d: Int) {
  require result * scale == a * b + c * d, scale > 0, a > 0, d > 0, b >= 0, c >= 0
  claim result >= 0 and (result > 0) == (b > 0 or c > 0)
}

// A path that goes one way turns left at a point that's farther outside an edge than its neighbors.
pub proof fn turns_at_peak(way: Bool, start: Point, end: Point, a: Point, b: Point, c: Point) {
  spec rise = turn(start, end, a) - turn(start, end, b)
  spec fall = turn(start, end, c) - turn(start, end, b)

  require progress(way, start) < progress(way, end),
    progress(way, a) < progress(way, b) < progress(way, c)
  require rise >= 0, fall >= 0

  claim turn(a, b, c) >= 0 and (turn(a, b, c) > 0) == (rise > 0 or fall > 0)

  turn_along(way, start, end, a, b, c)
}

// A point that's in line with an edge, and between its ends by rank, is on it.
pub proof fn within_segment(point: Point, start: Point, end: Point, outer: [Point]) {
  require turn(start, end, point) == 0, is_within(start, outer), is_within(end, outer)
  require progress(true, start) <= progress(true, point) <= progress(true, end), rises(start, end)
  claim is_within(point, outer)

  (before, after) =
    (progress(true, point) - progress(true, start), progress(true, end) - progress(true, point))
  prove every half: HalfPlane {
    if half.holds(outer) { half.excess(point) <= 0 }
  } by {
    prove (before + after) * half.excess(point)
      == after * half.excess(start)
        + before * half.excess(end)
        + (half.y * (1 << 32) - half.x) * turn(start, end, point)
  }
}
