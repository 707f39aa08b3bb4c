// Estimates the rectangle on each edge of a small hull, sixteen edges at a time, so that only those
// that may be the tightest have to be measured exactly.
//
// It's rotating calipers with markers that move once for each row of edges. The corners that a
// marker passes are the only ones that can touch that side of the row's rectangles.

part proofs/estimate

import masks
import cpu/simd512
import ./packed { Row, dot, exact_dot, is_edge, is_short, lanes, reach, row_at, row_of, x_of, y_of }
import ./point { Point }
import ./rounding { rough_area, tolerance }
import ./proofs/edges as hull { edge_at, has_edges }
import ./proofs/headings { can_climb, facing, has_reached, is_in_place, is_not_past }
import ./proofs/measure { Vector, is_as_tight, span }
import ./proofs/polygon { corner_at }

const max_corners = 496
const max_rows = 32

// Has a bit for each edge whose rectangle may be the tightest, in a word for each row of edges.
pub type Contenders = [u16; max_rows]

// Whether every edge that's as tight as any has a bit.
pub spec fn has_the_tightest(contenders: Contenders, corners: [Point]) -> Bool {
  corners.size <= max_corners and every at in 0..corners.size {
    if hull.beats_every_edge(corners, edge_at(corners, at)) {
      has_bit(contenders[at / lanes], at % lanes)
    }
  }
}

// Returns none if the hull has too many corners or is too wide.
pub inline fn contenders(corners: [Point]) -> Contenders? {
  require corners.size >= 2
  proved require has_edges(corners)
  claim result is none or corners.size <= max_corners
  claim if result is some(contending) { has_the_tightest(contending, corners) }

  if corners.size <= 96 {
    contenders_in<224>(corners)
  } else if corners.size <= max_corners {
    contenders_in<1024>(corners)
  } else {
    none
  }
}

inline fn contenders_in<room>(corners: [Point]) -> Contenders? {
  proved require has_edges(corners)
    and corners.size <= max_corners
    and 2 * (corners.size + lanes) <= room
  claim if result is some(contending) { has_the_tightest(contending, corners) }

  var offsets = [i32(0); room], edges = [i32(0); room]
  if not lay_out(corners, edit offsets, edit edges) { return none }
  find_contenders(corners.size, offsets, edges, proof_only(corners))
}

// Lays out two laps of the corners' offsets from the first one, and of the edges that leave them.
// Says whether they're all in reach.
simd fn lay_out(corners: [Point], edit offsets: [i32], edit edges: [i32]) -> Bool {
  require corners.size >= 2, offsets.size == edges.size, 2 * (corners.size + lanes) <= offsets.size
  proved require every at in 0..offsets.size { offsets[at] == 0 and edges[at] == 0 }
  claim if result { is_laid_out(corners, offsets, edges) }

  simd512.enable()

  (origin, size) = (corners[0], corners.size)
  if not packed.can_anchor(origin) { return false }

  var spread: i32 = 0
  for at, corner in corners {
    invariant if u32.wrap(spread) < 2 * reach {
      every done in 0..at { is_offset(offsets[done], corners[done], origin) }
    }

    (x, y) = (corner.x -% origin.x, corner.y -% origin.y)
    proof spread_shows_reach(spread, corner, origin)
    spread |= (x +% reach) | (y +% reach)
    offsets[at] = packed.pack(x, y)
  }

  if u32.wrap(spread) >= 2 * reach { return false }

  for at in 0..size by lanes {
    invariant every done in 0..min(at, size) {
      is_step(edges[done], offsets[done], offsets[done + 1])
    }

    row = packed.minus(row_at(offsets, at + 1), row_at(offsets, at))
    for k in 0..lanes { edges[at + k] = row[k] }
  }

  spec (first_offsets, first_edges) = (offsets, edges)
  offsets.copy_items(0, size, size)
  edges.copy_items(0, size, size)
  proof laps_repeat(corners, offsets, edges, first_offsets, first_edges)
  true
}

// The corners that touch the three sides of a rectangle that aren't on its edge.
data Markers { ahead: Size, opposite: Size, behind: Size }

simd fn find_contenders(
  size: Size,
  offsets: [i32],
  edges: [i32],
  corners: ProofOnly<List<Point>>,
) -> Contenders {
  require 2 <= size <= max_corners, offsets.size == edges.size, 2 * (size + lanes) <= offsets.size
  proved require size == corners.size
    and has_edges(corners)
    and is_laid_out(corners, offsets, edges)
  claim has_the_tightest(result, corners)

  simd512.enable()

  rows = (size + lanes - 1) / lanes
  var areas = [[F32(0); lanes]; max_rows], least = [F32.infinity(); lanes]
  var from = markers_for(edges, 0, Markers { ahead: 0, opposite: 0, behind: 0 }, corners)
  for row in 0..rows {
    invariant from.are_not_past(corners, min(row * lanes, size - 1))
    invariant every area in least { is_an_estimate(area, corners) }
    invariant every done in 0..min(row * lanes, size) {
      identical(areas[done / lanes][done % lanes], estimate_of(corners, done))
    }

    at = row * lanes
    last = min(at + lanes, size) - 1
    to = markers_for(edges, last, from, corners)
    area = estimates(size, offsets, edges, at, from, to, corners)
    for k in 0..lanes {
      least[k] = if area[k] < least[k] { area[k] } else { least[k] }
    }

    areas[row] = area
    proof markers_stay_behind(to, corners, last, min(at + lanes, size - 1))
    from = to
  }

  var limit = least[0]
  for area in least {
    limit = if area < limit { area } else { limit }
  }

  var contending = [u16(0); max_rows]
  for row in 0..rows {
    invariant every done in 0..row {
      every k in 0..lanes {
        has_bit(contending[done], k) == (areas[done][k] <= limit * tolerance)
      }
    }

    contending[row] = masks.bitmask_x16(k => areas[row][k] <= limit * tolerance)
  }

  prove every at in 0..size {
    if hull.beats_every_edge(corners, edge_at(corners, at)) {
      has_bit(contending[at / lanes], at % lanes)
    }
  } by {
    tightest_is_near_least(corners, offsets, edges, at, limit)
  }

  contending
}

// Estimates the areas for a row of edges, whose markers are between these. It's infinite for a lane
// that's beyond the last edge.
inline fn estimates(
  size: Size,
  offsets: [i32],
  edges: [i32],
  at: Size,
  from: Markers,
  to: Markers,
  corners: ProofOnly<List<Point>>,
) -> [F32; lanes] {
  spec last = min(at + lanes, size) - 1
  proved require size == corners.size
    and at < size <= max_corners
    and has_edges(corners)
    and is_laid_out(corners, offsets, edges)
  proved require from.are_not_past(corners, at) and to.are_in_place(corners, last)
  claim every k in 0..lanes {
    identical(result[k], if at + k < size { estimate_of(corners, at + k) } else { F32.infinity() })
  }

  proof markers_are_in_order(from, to, corners, at, last)
  sides = row_at(edges, at)
  normals = packed.turned_left(sides)
  backward = packed.turned_left(normals)
  front = farthest(sides, offsets, from.ahead, to.ahead)
  top = farthest(normals, offsets, from.opposite, to.opposite)
  back = farthest(backward, offsets, from.behind, to.behind)
  (bottom, squares) = (dot(normals, row_at(offsets, at)), dot(sides, sides))

  prove every k in 0..last - at + 1 {
    Int(front[k]) + back[k] == span(corners, edge_at(corners, at + k))
      and Int(top[k]) - bottom[k] == span(corners, edge_at(corners, at + k).left())
      and squares[k] == edge_at(corners, at + k).norm()
  } by {
    markers_stay_behind(from, corners, at, at + k)
    finds_reach(
      corners,
      offsets,
      edges,
      at + k,
      last,
      1,
      sides[k],
      (from.ahead, to.ahead),
      front[k],
    )
    finds_reach(
      corners,
      offsets,
      edges,
      at + k,
      last,
      2,
      normals[k],
      (from.opposite, to.opposite),
      top[k],
    )
    finds_reach(
      corners,
      offsets,
      edges,
      at + k,
      last,
      3,
      backward[k],
      (from.behind, to.behind),
      back[k],
    )
    finds_spans(corners, offsets, edges, at + k, normals[k])
  }

  prove every k in 0..lanes { is_product(bottom[k]) } by {
    product_is_small(normals[k], offsets[at + k])
  }

  var area = [F32(0); lanes]
  for k in 0..lanes {
    area[k] = rough_area(front[k] + back[k], top[k] - bottom[k], squares[k])
  }

  prove every k in 0..last - at + 1 { identical(area[k], estimate_of(corners, at + k)) }
  for k in 0..lanes {
    area[k] = if i32(k) < i32(size - at) { area[k] } else { F32.infinity() }
  }

  area
}

// Moves the markers on, to where they are for the edge at a position.
inline fn markers_for(
  edges: [i32],
  at: Size,
  from: Markers,
  corners: ProofOnly<List<Point>>,
) -> Markers {
  proved require has_edges(corners)
    and are_edges(corners, edges)
    and at < corners.size
    and from.are_not_past(corners, at)
  claim result.are_in_place(corners, at)

  edge = edges[at]
  side = row_of(_ => edge)
  normal = packed.turned_left(side)
  ahead =
    end_of_climb(edges, max(from.ahead, at + 1), side, proof_only(Climb { corners, at, side: 1 }))
  opposite = end_of_climb(
    edges,
    max(from.opposite, at + 1),
    normal,
    proof_only(Climb { corners, at, side: 2 }),
  )

  proof headings.stays_behind(corners, at, 2, opposite, at, 3)
  proof headings.stays_ahead(corners, at, 2, opposite, at, max(from.behind, opposite))
  behind = end_of_climb(
    edges,
    max(from.behind, opposite),
    packed.turned_left(normal),
    proof_only(Climb { corners, at, side: 3 }),
  )
  Markers { ahead, opposite, behind }
}

// The first edge from a position on that gets no farther in a direction.
inline fn end_of_climb(edges: [i32], from: Size, direction: Row, climb: ProofOnly<Climb>) -> Size {
  proved require climb.is_along(edges) and can_climb(climb.corners, climb.at, climb.side, from)
  proved require every k in 0..lanes {
    vector(direction[k]) == facing(climb.corners, climb.at, climb.side)
  }

  claim is_in_place(climb.corners, climb.at, climb.side, result)

  var at = from
  loop {
    decreases edges.size - at

    proof headings.climbs(climb.corners, climb.at, climb.side, at)
    gains = dot(row_at(edges, at), direction)
    stops = masks.bitmask_x16(k => gains[k] <= 0)
    prove every k in 0..lanes { has_bit(stops, k) == (climb.gain(edges, at + k) <= 0) }
    proof climbs_a_row(climb, edges, at, min(masks.first_set_bit(stops), lanes))
    if stops != 0 { return at + masks.first_set_bit(stops) }
    at += lanes
  }
}

// How far the corners from `first` to `last` reach in each direction. A few more are tried too.
inline fn farthest(directions: Row, offsets: [i32], first: Size, last: Size) -> Row {
  proved require first <= last and last + 8 <= offsets.size
  proved require (every offset in offsets { is_short(offset) })
    and every k in 0..lanes { is_edge(directions[k]) }
  claim every k in 0..lanes {
    is_farthest(result[k], directions[k], offsets, first, last + 1) and is_product(result[k])
  }

  var best = [i32.min_value(); lanes]
  for at in first..last + 1 by 8 {
    batch = offsets[at..at + 8]
    for next in 0..8 {
      invariant every k in 0..lanes {
        is_farthest(best[k], directions[k], offsets, first, at + next)
      }

      offset = batch[next]
      reaches = dot(directions, row_of(_ => offset))
      spec before = best
      for k in 0..lanes { best[k] = max(best[k], reaches[k]) }
      prove every k in 0..lanes {
        is_farthest(best[k], directions[k], offsets, first, at + next + 1)
      } by {
        tries_one_more(before[k], directions[k], offsets, first, at + next)
      }
    }

    spec tried = at + 8
    prove every k in 0..lanes {
      if tried > last {
        is_farthest(best[k], directions[k], offsets, first, last + 1)
      }
    } by {
      tries_fewer(best[k], directions[k], offsets, first, tried, last + 1)
    }
  }

  best
}
