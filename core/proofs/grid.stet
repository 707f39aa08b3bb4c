// Why the points of a cell are together, and why the nine cells in reach are enough.

part of grid

// Whether a row or a column starts here.
spec fn is_border(coordinate: Int, gap: Gap) -> Bool { band_of(coordinate, gap) == coordinate }

proof fn bands_are_apart(a: Int, b: Int, gap: Gap) {
  about band_of(a, gap), band_of(b, gap)
  claim band_of(a, gap) <= band_of(b, gap) or band_of(a, gap) > band_of(b, gap) + gap
}

// Whether the points before `start` are whole rows that are arranged, and the rest are sorted by y.
spec fn has_rows(points: [Point], start: Int, gap: Gap) -> Bool {
  0 <= start <= points.size and every later in 0..points.size {
    every earlier in 0..later {
      if later < start {
        precedes(points[earlier], points[later], gap)
      } else if earlier < start {
        band_of(points[earlier].y, gap) < band_of(points[later].y, gap)
      } else {
        points[earlier].y <= points[later].y
      }
    }
  }
}

proof fn adds_a_row(points: [Point], before: [Point], start: Int, end: Int, gap: Gap) {
  require has_rows(before, start, gap), start < end <= points.size, points.size == before.size

  spec row = band_of(before[start].y, gap)

  require before[end - 1].y <= row + gap, end == before.size or before[end].y > row + gap
  require points[..start] == before[..start], points[end..] == before[end..]
  require is_permutation(points[start..end], before[start..end])
  require sort.is_sorted(points[start..end], ByRank {})

  claim has_rows(points, end, gap)
}

// Whether these are the lowest and the highest y of the first few points.
spec fn spans(points: [Point], size: Int, low: Int, high: Int) -> Bool {
  0 <= size <= points.size
    and (every at in 0..size { low <= points[at].y <= high })
    and if size == 0 {
      low == i32.max_value() and high == i32.min_value()
    } else {
      (any at in 0..size { points[at].y == low }) and any at in 0..size { points[at].y == high }
    }
}

pub proof fn has_each_once(cell: [Point], gap: Gap) {
  require is_arranged(cell, gap)
  decreases cell.size
  claim without_repeats(cell).all_distinct(point => point)
  claim every point in cell { without_repeats(cell).has(point) }
  claim every point in without_repeats(cell) { cell.has(point) }

  if cell.size > 1 { has_each_once(cell[..cell.size - 1], gap) }
}
