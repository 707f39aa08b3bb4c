// Finds which points touch, by sorting them into a grid of square cells.
//
// A cell is as wide as the gap, so all of its points touch one another, and any others that they
// touch are in the eight cells around it. Whole cells are compared, since a wide gap can put
// millions of points in one.

import ./point { ByRank, ByY, Point }
import ./sort

pub type Gap = Int where 0 <= it <= u32.max_value()

// The lowest coordinate in the same row or column of cells.
inline fn band(coordinate: i32, gap: Gap) -> Int { coordinate - Int(coordinate).floor_mod(gap + 1) }

// Sorts the points into rows of cells, from the bottom, and each row by x and then by y. The rest
// of this module takes points that are arranged so.
pub fn arrange(edit points: [Point], gap: Gap) {
  sort.by_key(edit points, ByY {})

  var start: Size = 0
  while start < points.size {
    top = band(points[start].y, gap) + gap
    var end = start + 1
    while end < points.size and points[end].y <= top { end += 1 }
    sort.by_key(edit points[start..end], ByRank {})
    start = end
  }
}

// Where the cell that starts at some position ends.
pub fn cell_end(points: [Point], start: Size, gap: Gap) -> Size {
  require start < points.size

  (right, top) = (band(points[start].x, gap) + gap, band(points[start].y, gap) + gap)
  var end = start + 1
  while end < points.size and points[end].x <= right and points[end].y <= top { end += 1 }
  end
}

// Whether any of the points touches one of a cell's.
pub fn any_touches(points: [Point], cell: [Point], gap: Gap) -> Bool {
  require not cell.is_empty()

  next_touching(points, 0, cell, gap) < points.size
}

// The start of the first cell that touches the given one, from some cell's start on. If there's
// none, it's the points' size.
pub fn next_touching(points: [Point], from: Size, cell: [Point], gap: Gap) -> Size {
  require from <= points.size, not cell.is_empty()

  // These are the bounds of the nine cells that are in reach.
  side = gap + 1
  (left, bottom) = (band(cell[0].x, gap) - side, band(cell[0].y, gap) - side)
  (right, top) = (left + 3 * side - 1, bottom + 3 * side - 1)

  var at = from
  while at < points.size and points[at].y <= top {
    (point, row) = (points[at], band(points[at].y, gap))
    if row < bottom or point.x < left {
      at = seek(points, left, max(row, bottom), gap)
    } else if point.x > right {
      if row + side > top { break }
      at = seek(points, left, row + side, gap)
    } else {
      end = cell_end(points, at, gap)
      if cells_touch(cell, points[at..end], gap) { return at }
      at = end
    }
  }

  points.size
}

// How many points come before the cell that has this corner. A search of the whole array takes
// much the same steps as the last one did, so it stays in the cache.
inline fn seek(points: [Point], left: Int, bottom: Int, gap: Gap) -> Size {
  points.partition_point(
    point => (point.y < bottom) | ((point.y <= bottom + gap) & (point.x < left))
  )
}

inline fn cells_touch(a: [Point], b: [Point], gap: Gap) -> Bool {
  require not a.is_empty(), not b.is_empty()

  if a[0].x <= b[0].x { reaches(a, b, gap) } else { reaches(b, a, gap) }
}

// Whether a cell touches one that isn't to its left. Each point reaches farther into that one than
// the last did, and only the lowest and the highest y that have come into reach matter.
fn reaches(left: [Point], right: [Point], gap: Gap) -> Bool {
  var reached: Size = 0, low = i32.max_value(), high = i32.min_value()
  for point in left {
    while reached < right.size and right[reached].x <= point.x + gap {
      (low, high) = (min(low, right[reached].y), max(high, right[reached].y))
      reached += 1
    }

    if reached > 0 and low - gap <= point.y <= high + gap { return true }
  }

  false
}

// How many different points a cell has.
pub fn count_different(cell: [Point]) -> Size {
  var count: Size = 0
  for at in 0..cell.size { count += Int(at == 0 or cell[at - 1] != cell[at]) }
  count
}
