// Why the scan finds a chain: a point is only popped if it's within the hull of those that stay.

part of scan

spec fn is_between_in_x(point: Point, start: Point, end: Point) -> Bool {
  min(start.x, end.x) <= point.x <= max(start.x, end.x)
}

// An x, counted toward the end.
spec fn advance(point: Point, start: Point, end: Point) -> Int {
  if start.x > end.x { -Int(point.x) } else { point.x }
}

spec fn next_of(points: [Point], at: Int, end: Point) -> Point { points.get(at) else end }

// The stack is a convex path from the start. With the next point and the end, it covers the points
// that have been scanned.
spec fn is_scanned(stack: [Point], points: [Point], at: Int, start: Point, end: Point) -> Bool {
  opaque

  next = next_of(points, at, end)
  1 <= at <= points.size
    and stack.size > 0
    and stack[0] == start
    and are_beyond(points, start, end)
    and goes_toward(points, start, end)
    and (every k in 1..stack.size { is_beyond(stack[k], start, end) })
    and (every point in stack { advance(point, start, end) <= advance(next, start, end) })
    and is_convex(stack, rises(start, end))
    and covers(stack + [next, end], points[..at])
}

proof fn beyond_is_ahead(point: Point, start: Point, end: Point) {
  require is_beyond(point, start, end)
  claim advance(start, start, end) < advance(point, start, end) <= advance(end, start, end)
  claim rises(start, end) == (start.x < end.x)
}

proof fn sorted_is_in_order(points: [Point], unsorted: [Point], start: Point, end: Point) {
  require is_permutation(points, unsorted), are_beyond(unsorted, start, end), points.size > 0
  require every at in 1..points.size {
    if rises(end, start) {
      not rises(points[at - 1], points[at])
    } else {
      not rises(points[at], points[at - 1])
    }
  }

  claim are_beyond(points, start, end) and goes_toward(points, start, end)
}

proof fn stack_is_between(stack: [Point], points: [Point], at: Int, start: Point, end: Point) {
  require is_scanned(stack, points, at, start, end)
  claim stack.size > 0 and stack[0] == start
  claim every point in stack { is_between_in_x(point, start, end) }
  claim is_between_in_x(next_of(points, at, end), start, end)
}

proof fn first_push(points: [Point], start: Point, end: Point) {
  require points.size > 0, are_beyond(points, start, end), goes_toward(points, start, end)
  claim is_scanned([start, points[0]], points, 1, start, end)
}

proof fn pop(stack: [Point], points: [Point], at: Int, start: Point, end: Point) {
  spec top = stack.size - 1
  spec next = next_of(points, at, end)

  require is_scanned(stack, points, at, start, end),
    top > 0,
    turn(stack[top - 1], stack[top], next) <= 0

  claim is_scanned(stack[..top], points, at, start, end)

  (previous, last, outer) = (stack[top - 1], stack[top], stack[..top] + [next, end])
  popped_is_within(previous, last, next, start, end, outer)

  cover.covers_through(outer, stack + [next, end], points[..at])
}

// It's between the edge from start to end, and the one that passes it by.
proof fn popped_is_within(
  previous: Point,
  last: Point,
  next: Point,
  start: Point,
  end: Point,
  outer: [Point],
) {
  require is_beyond(last, start, end), turn(previous, last, next) <= 0
  require progress(rises(start, end), previous) < progress(rises(start, end), last)
  require advance(last, start, end) <= advance(next, start, end)
  require is_within(previous, outer),
    is_within(next, outer),
    is_within(start, outer),
    is_within(end, outer)
  claim is_within(last, outer)

  beyond_is_ahead(last, start, end)
  if previous.x != next.x {
    cover.within_edges(last, previous, next, end, start, outer)
  } else {
    prove turn(start, previous, last) == (Int(previous.x) - start.x) * (Int(last.y) - previous.y)
    cover.within_edges(last, start, previous, end, start, outer)
  }
}

// The next point is farther on than the last, even if they have the same x.
proof fn extends(stack: [Point], points: [Point], at: Int, start: Point, end: Point) {
  spec top = stack.size - 1
  spec next = next_of(points, at, end)

  require is_scanned(stack, points, at, start, end), top >= 0
  require top == 0 or turn(stack[top - 1], stack[top], next) > 0

  claim is_convex(stack + [next], rises(start, end))

  beyond_is_ahead(points[0], start, end)
  if top > 0 and stack[top].x == next.x {
    (previous, last) = (stack[top - 1], stack[top])
    prove turn(previous, last, next) == (Int(last.x) - previous.x) * (Int(next.y) - last.y)
  }

  prove progress(rises(start, end), stack[top]) < progress(rises(start, end), next)
}

proof fn push(stack: [Point], points: [Point], at: Int, start: Point, end: Point) {
  spec top = stack.size - 1

  require is_scanned(stack, points, at, start, end), 0 <= at < points.size, top >= 0
  require top == 0 or turn(stack[top - 1], stack[top], points[at]) > 0

  claim is_scanned(stack + [points[at]], points, at + 1, start, end)

  extends(stack, points, at, start, end)
  unfold is_scanned(stack, points, at, start, end)
  outer = stack + [points[at]] + [next_of(points, at + 1, end), end]
  cover.covers_more(outer, stack + [points[at], end], points[..at])
  cover.covers_members(outer, [points[at]])
}

proof fn last_push(stack: [Point], points: [Point], after: [Point], start: Point, end: Point) {
  spec top = stack.size - 1

  require is_scanned(stack, points, points.size, start, end), is_permutation(after, points)
  require 0 <= top <= after.size, every k in 0..top { after[k] == stack[k + 1] }
  require top == 0 or turn(stack[top - 1], stack[top], end) > 0

  claim is_chain(start, after[..top], end, after)

  extends(stack, points, points.size, start, end)
  cover.covers_more(stack + [end], stack + [end, end], points)
  cover.covers_reordered(stack + [end], points, after)
}
