// Estimates the rectangle on each edge of a small hull, sixteen edges at a time, so that only those
// that may be the tightest have to be measured exactly.
//
// It's rotating calipers with markers that move once for each row of edges. The corners that a
// marker passes are the only ones that can touch that side of the row's rectangles.

import masks
import cpu/simd512
import ./packed { Row, dot, lanes, reach, row_at, row_of }
import ./point { Point }

// An estimate is a few roundings from its area, each of which is at most one part in 2^24.
const tolerance: F32 = 1.0 + 1.0 / 1_048_576.0

// Calls `try_edge` with the position of each edge whose rectangle may be the tightest. Returns
// false, having called nothing, if the hull has too many corners or is too wide.
pub inline fn each_contender(corners: [Point], try_edge: fn(Size)) -> Bool {
  if corners.size <= 96 { return each_contender_in<224>(corners, try_edge) }
  corners.size <= 496 and each_contender_in<1024>(corners, try_edge)
}

inline fn each_contender_in<room>(corners: [Point], try_edge: fn(Size)) -> Bool {
  var offsets = [i32(0); room], edges = [i32(0); room], contenders = [u16(0); 32]
  if not lay_out(corners, edit offsets, edit edges) { return false }

  mark_contenders(corners.size, offsets, edges, edit contenders)
  for row in 0..corners.size.ceil_div(lanes) {
    var left = u64(contenders[row])
    while left != 0 {
      try_edge(row * lanes + masks.first_set_bit(left))
      left = masks.clear_first_set_bit(left)
    }
  }

  true
}

// Lays out two laps of the corners' offsets from the first one, and of the edges that leave them.
// Says whether they're all in reach.
simd fn lay_out(corners: [Point], edit offsets: [i32], edit edges: [i32]) -> Bool {
  require corners.size >= 2, offsets.size == edges.size, 2 * (corners.size + lanes) <= offsets.size

  simd512.enable()

  (origin, size) = (corners[0], corners.size)
  if not packed.can_anchor(origin) { return false }

  var spread: i32 = 0
  for at, corner in corners {
    (x, y) = (corner.x -% origin.x, corner.y -% origin.y)
    spread |= (x +% reach) | (y +% reach)
    offsets[at] = packed.pack(x, y)
  }

  for at in 0..size by lanes {
    row = packed.minus(row_at(offsets, at + 1), row_at(offsets, at))
    for k in 0..lanes { edges[at + k] = row[k] }
  }

  offsets.copy_items(0, size, size)
  edges.copy_items(0, size, size)
  u32.wrap(spread) < 2 * reach
}

// The corners that touch the three sides of a rectangle that aren't on its edge.
data Markers { ahead: Size, opposite: Size, behind: Size }

simd fn mark_contenders(size: Size, offsets: [i32], edges: [i32], edit contenders: [u16; 32]) {
  require size <= 496

  simd512.enable()

  var areas = [[F32(0); lanes]; 32], least = [F32.infinity(); lanes]
  var from = markers_for(edges, 0, Markers { ahead: 0, opposite: 0, behind: 0 })
  for row in 0..size.ceil_div(lanes) {
    at = row * lanes
    to = markers_for(edges, min(at + lanes, size) - 1, from)
    (sides, normals) = (row_at(edges, at), packed.turned_left(row_at(edges, at)))

    front = farthest(sides, offsets, from.ahead, to.ahead)
    top = farthest(normals, offsets, from.opposite, to.opposite)
    back = farthest(packed.turned_left(normals), offsets, from.behind, to.behind)
    (bottom, squares) = (dot(normals, row_at(offsets, at)), dot(sides, sides))

    var area = [F32(0); lanes]
    for k in 0..lanes {
      area[k] = F32(front[k] + back[k]) * F32(top[k] - bottom[k]) / F32(squares[k])
    }

    for k in 0..lanes {
      area[k] = if i32(k) < i32(size - at) { area[k] } else { F32.infinity() }
    }

    for k in 0..lanes {
      least[k] = if area[k] < least[k] { area[k] } else { least[k] }
    }

    areas[row] = area
    from = to
  }

  var limit = least[0]
  for area in least {
    limit = if area < limit { area } else { limit }
  }

  for row in 0..size.ceil_div(lanes) {
    contenders[row] = masks.bitmask_x16(k => areas[row][k] <= limit * tolerance)
  }
}

// Moves the markers on, to where they are for the edge at a position.
inline fn markers_for(edges: [i32], at: Size, from: Markers) -> Markers {
  edge = edges[at]
  side = row_of(_ => edge)
  normal = packed.turned_left(side)
  ahead = end_of_climb(edges, max(from.ahead, at + 1), side)
  opposite = end_of_climb(edges, max(from.opposite, at + 1), normal)
  behind = end_of_climb(edges, max(from.behind, opposite), packed.turned_left(normal))
  Markers { ahead, opposite, behind }
}

// The first edge from a position on that gets no farther in a direction.
inline fn end_of_climb(edges: [i32], from: Size, direction: Row) -> Size {
  var at = from
  loop {
    gains = dot(row_at(edges, at), direction)
    stops = masks.bitmask_x16(k => gains[k] <= 0)
    if stops != 0 { return at + masks.first_set_bit(stops) }
    at += lanes
  }
}

// How far the corners from `first` to `last` reach in each direction. A few more are tried too.
inline fn farthest(directions: Row, offsets: [i32], first: Size, last: Size) -> Row {
  var best = [i32.min_value(); lanes]
  for at in first..=last by 8 {
    batch = offsets[at..at + 8]
    for next in 0..8 {
      offset = batch[next]
      reaches = dot(directions, row_of(_ => offset))
      for k in 0..lanes { best[k] = max(best[k], reaches[k]) }
    }
  }

  best
}
