// Why a sorted line folds into its layers.

part of line

spec fn precedes(a: Point, b: Point) -> Bool { progress(true, a) <= progress(true, b) }

// Where a point was before the ends were alternated.
spec fn source_of(at: Int, size: Int) -> Int {
  if at % 2 == 0 { at / 2 } else { size - 1 - at / 2 }
}

spec fn alternates(points: [Point], before: [Point]) -> Bool {
  points.size == before.size
    and every at in 0..points.size { points[at] == before[source_of(at, points.size)] }
}

proof fn sorted_folds(points: [Point], sorted: [Point], before: [Point]) {
  require is_straight(before), is_permutation(points, before)
  require sort.is_sorted(sorted, ByRank {}), alternates(points, sorted)
  claim is_folded(points)

  prove every pair in 0..points.size / 2 {
    every at in 2 * pair..points.size {
      precedes(points[2 * pair], points[at]) and precedes(points[at], points[2 * pair + 1])
    }
  } by {
    (from, last) = (source_of(at, points.size), points.size - 1 - pair)
    prove points[2 * pair] == sorted[pair] and points[2 * pair + 1] == sorted[last]
  }
}

// A hull that has no area leaves a line.
pub proof fn is_left_by(points: [Point], size: Int) {
  require starts_with_hull(points, size), 0 < size <= 2
  claim is_straight(points[size..])

  polygon.keeps_the_rules(points, size)
  start = points[0]
  end = if size == 2 {
    points[1]
  } else {
    Point { x: if start.x == 0 { 1 } else { 0 }, y: 0 }
  }

  chain.turns_agree(start, end, start)
  prove start != end and every point in points[size..] { turn(start, end, point) == 0 }
}

proof fn never_turns(points: [Point], a: Point, b: Point, c: Point) {
  require is_straight(points), points.has(a), points.has(b), points.has(c)
  claim turn(a, b, c) == 0

  prove every start: Point {
    every end: Point {
      start == end or [a, b, c].any(point => turn(start, end, point) != 0) or turn(a, b, c) == 0
    }
  } by {
    chain.turn_along(true, start, end, a, b, c)
  }
}

spec fn counts_ends(points: [Point], size: Int) -> Bool {
  size == if points.size >= 2 and points[0] != points[1] { 2 } else { min(points.size, 1) }
}

proof fn is_between_ends(points: [Point]) {
  require is_folded(points), points.size >= 2
  claim every point in points { precedes(points[0], point) and precedes(point, points[1]) }
}

proof fn ends_are_hull(points: [Point], size: Int) {
  require is_folded(points), counts_ends(points, size)
  claim starts_with_hull(points, size)

  ends = points[..size]
  if points.size >= 2 { is_between_ends(points) }
  if size < 2 { return }

  prove every point in points { cover.is_within(point, ends) } by {
    never_turns(points, ends[0], ends[1], point)
    chain.within_segment(point, ends[0], ends[1], ends)
  }
}

proof fn rest_is_folded(points: [Point], size: Int) {
  require is_folded(points), counts_ends(points, size)
  claim is_folded(points[size..])

  rest = points[size..]
  if points.size >= 2 { is_between_ends(points) }
  prove every pair in 0..rest.size / 2 {
    every at in 2 * pair..rest.size {
      precedes(rest[2 * pair], rest[at]) and precedes(rest[at], rest[2 * pair + 1])
    }
  }
}
