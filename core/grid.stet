// Finds which points touch, by sorting them into a grid of square cells.
//
// A cell is as wide as the gap, so all of its points touch one another, and any others that they
// touch are in the eight cells around it. Whole cells are compared, since a wide gap can put
// millions of points in one.

part proofs/grid

import ./point { ByRank, ByY, Point, rank }
import ./sort
import ./proofs/rules { touch }

pub type Gap = Int where 0 <= it <= u32.max_value()

// Where a row or a column starts, which can be a few cells beyond any point.
type Border = Int where -(1 << 34) <= it <= 1 << 34

// The lowest coordinate in the same row or column of cells.
pub spec fn band_of(coordinate: Int, gap: Gap) -> Int {
  opaque

  claim result <= coordinate <= result + gap

  coordinate - coordinate.floor_mod(gap + 1)
}

pub spec fn share_cell(a: Point, b: Point, gap: Gap) -> Bool {
  band_of(a.x, gap) == band_of(b.x, gap) and band_of(a.y, gap) == band_of(b.y, gap)
}

pub spec fn precedes(a: Point, b: Point, gap: Gap) -> Bool {
  band_of(a.y, gap) < band_of(b.y, gap)
    or (band_of(a.y, gap) == band_of(b.y, gap) and (a.x < b.x or (a.x == b.x and a.y <= b.y)))
}

pub spec fn is_arranged(points: [Point], gap: Gap) -> Bool {
  every later in 0..points.size {
    every earlier in 0..later { precedes(points[earlier], points[later], gap) }
  }
}

// Whether a cell starts at this position, or it's the end.
pub spec fn is_start(points: [Point], at: Int, gap: Gap) -> Bool {
  0 <= at <= points.size
    and (at == points.size
      or every earlier in 0..at { not share_cell(points[earlier], points[at], gap) })
}

pub spec fn is_cell(cell: [Point], gap: Gap) -> Bool {
  cell.size > 0
    and is_arranged(cell, gap)
    and every point in cell { share_cell(point, cell[0], gap) }
}

pub spec fn is_near(point: Point, cell: [Point], gap: Gap) -> Bool {
  any member in cell { touch(member, point, gap) }
}

// The points, without any that's equal to the one before it.
pub spec fn without_repeats(points: [Point]) -> [Point] {
  claim result.size <= points.size and (result.size == 0) == (points.size == 0)

  if points.size <= 1 { return points }
  last = points.size - 1
  earlier = without_repeats(points[..last])
  if points[last - 1] == points[last] { earlier } else { earlier + [points[last]] }
}

inline fn band(coordinate: i32, gap: Gap) -> Int {
  claim result == band_of(coordinate, gap)

  coordinate - Int(coordinate).floor_mod(gap + 1)
}

// Sorts the points into rows of cells, from the bottom, and each row by x and then by y. The rest
// of this module takes points that are arranged so.
pub fn arrange(edit points: [Point], gap: Gap) {
  claim is_permutation(points, old points)
  claim is_arranged(points, gap)

  sort.by_key(edit points, ByY {})

  var start: Size = 0
  while start < points.size {
    decreases points.size - start
    invariant is_permutation(points, old points) and has_rows(points, start, gap)

    top = band(points[start].y, gap) + gap
    var end = start + 1
    while end < points.size and points[end].y <= top { end += 1 }

    spec before = points
    sort.by_key(edit points[start..end], ByRank {})
    proof adds_a_row(points, before, start, end, gap)
    start = end
  }
}

// Where the cell that starts at some position ends.
pub fn cell_end(points: [Point], start: Size, gap: Gap) -> Size {
  require start < points.size
  proved require is_arranged(points, gap)
  claim start < result <= points.size and is_start(points, result, gap)
  claim every at in start..points.size {
    share_cell(points[at], points[start], gap) == (at < result)
  }

  (right, top) = (band(points[start].x, gap) + gap, band(points[start].y, gap) + gap)
  var end = start + 1
  while end < points.size and points[end].x <= right and points[end].y <= top { end += 1 }

  end
}

// Whether any of the points touches one of a cell's.
pub fn any_touches(points: [Point], cell: [Point], gap: Gap) -> Bool {
  require not cell.is_empty()
  proved require is_arranged(points, gap) and is_cell(cell, gap)
  claim result == any point in points { is_near(point, cell, gap) }

  next_touching(points, 0, cell, gap) < points.size
}

// The start of the first cell that touches the given one, from some cell's start on. If there's
// none, it's the points' size.
pub fn next_touching(points: [Point], from: Size, cell: [Point], gap: Gap) -> Size {
  require from <= points.size, not cell.is_empty()
  proved require is_arranged(points, gap) and is_start(points, from, gap) and is_cell(cell, gap)
  claim from <= result <= points.size and is_start(points, result, gap)
  claim every skipped in from..result { not is_near(points[skipped], cell, gap) }
  claim result == points.size or any point in points {
    share_cell(point, points[result], gap) and is_near(point, cell, gap)
  }

  // These are the bounds of the nine cells that are in reach.
  side = gap + 1
  (left, bottom) = (band(cell[0].x, gap) - side, band(cell[0].y, gap) - side)
  (right, top) = (left + 3 * side - 1, bottom + 3 * side - 1)

  var at = from
  while at < points.size and points[at].y <= top {
    decreases points.size - at

    // Only whole cells are skipped, and none of their points touches this one.
    invariant from <= at <= points.size and is_start(points, at, gap)
    invariant every skipped in from..at { not is_near(points[skipped], cell, gap) }

    (point, row) = (points[at], band(points[at].y, gap))
    if row < bottom or point.x < left {
      at = seek(points, left, max(row, bottom), gap)
    } else if point.x > right {
      if row + side > top { break }
      at = seek(points, left, row + side, gap)
    } else {
      end = cell_end(points, at, gap)
      if cells_touch(cell, points[at..end], gap) { return at }
      at = end
    }
  }

  points.size
}

// How many points come before the cell that has this corner. A search of the whole array takes
// much the same steps as the last one did, so it stays in the cache.
inline fn seek(points: [Point], left: Border, bottom: Border, gap: Gap) -> Size {
  proved require is_arranged(points, gap) and is_border(left, gap) and is_border(bottom, gap)
  claim result <= points.size and is_start(points, result, gap)
  claim every at in 0..points.size { is_before(points[at], left, bottom, gap) == (at < result) }

  points.partition_point(point => is_before(point, left, bottom, gap))
}

inline fn is_before(point: Point, left: Border, bottom: Border, gap: Gap) -> Bool {
  (point.y < bottom) | ((point.y <= bottom + gap) & (point.x < left))
}

inline fn cells_touch(a: [Point], b: [Point], gap: Gap) -> Bool {
  require not a.is_empty(), not b.is_empty()
  proved require is_cell(a, gap) and is_cell(b, gap)
  claim result == any point in b { is_near(point, a, gap) }

  if a[0].x <= b[0].x { reaches(a, b, gap) } else { reaches(b, a, gap) }
}

// Whether a cell touches one that isn't to its left. Each point reaches farther into that one than
// the last did, and only the lowest and the highest y that have come into reach matter.
fn reaches(left: [Point], right: [Point], gap: Gap) -> Bool {
  proved require is_cell(left, gap) and is_cell(right, gap) and left[0].x <= right[0].x
  claim result == any point in right { is_near(point, left, gap) }

  var reached: Size = 0, low = i32.max_value(), high = i32.min_value()
  for at, point in left {
    invariant spans(right, reached, low, high)
    invariant reached == 0 or (at > 0 and right[reached - 1].x <= left[at - 1].x + gap)
    invariant every done in 0..at {
      every other in right { not touch(left[done], other, gap) }
    }

    while reached < right.size and right[reached].x <= point.x + gap {
      (low, high) = (min(low, right[reached].y), max(high, right[reached].y))
      reached += 1
    }

    if reached > 0 and low - gap <= point.y <= high + gap { return true }
  }

  false
}

// How many different points a cell has.
pub fn count_different(cell: [Point]) -> Size {
  claim result == without_repeats(cell).size

  var count: Size = 0
  for at in 0..cell.size { count += Int(at == 0 or cell[at - 1] != cell[at]) }

  count
}
