// Why a search's verdict is right, though it sees only some of the points.

part of specks

spec fn are_settings(scan: Scan, gap: Gap, speck_size: Int, marks: [Point]) -> Bool {
  scan.gap == gap
    and scan.speck_size == speck_size
    and is_permutation(marks, scan.marks)
    and is_arranged(marks, gap)
}

// Whether the points start with artwork, and then have specks up to `judged`.
spec fn is_sifted(points: [Point], kept: Int, judged: Int, scan: Scan) -> Bool {
  0 <= kept <= judged <= points.size
    and every at in 0..judged { scan.is_speck(points[at]) == (at >= kept) }
}

// Whether the points are arranged, apart from those specks.
spec fn is_in_order(points: [Point], kept: Int, judged: Int, gap: Gap) -> Bool {
  every later in 0..points.size {
    every earlier in 0..later {
      kept <= earlier < judged
        or kept <= later < judged
        or precedes(points[earlier], points[later], gap)
    }
  }
}

// Whether a round sees all of the scan, apart from some specks.
spec fn Round.is_fair(self) -> Bool {
  opaque

  claim if result {
    @scan.gap == @gap
      and @scan.speck_size == @speck_size
      and is_arranged(@points, @gap)
      and is_arranged(@artwork, @gap)
      and is_arranged(@marks, @gap)
      and every point in @points { @scan.points.has(point) }
  }

  are_settings(@scan, @gap, @speck_size, @marks)
    and is_arranged(@points, @gap)
    and is_arranged(@artwork, @gap)
    and (every point in @points { @scan.points.has(point) })
    and (every point in @artwork { @scan.points.has(point) and not @scan.is_speck(point) })
    and every point in @scan.points {
      @points.has(point) or @artwork.has(point) or @scan.is_speck(point)
    }
}

spec fn are_right(known: [Block], points: [Point], scan: Scan) -> Bool {
  every at in 0..points.size { not verdicts.has(known, at, not scan.is_speck(points[at])) }
}

// Whether each cell that starts before `end` has a verdict.
spec fn are_judged(known: [Block], points: [Point], end: Int, gap: Gap) -> Bool {
  every at in 0..min(end, points.size) {
    verdicts.has(known, at, true)
      or verdicts.has(known, at, false)
      or (at > 0 and share_cell(points[at - 1], points[at], gap))
  }
}

proof fn cell_has_one_verdict(
  points: [Point],
  start: Int,
  end: Int,
  limit: Int,
  gap: Gap,
  scan: Scan,
) {
  require 0 <= start < end <= points.size, start < limit, is_start(points, limit, gap)
  require is_arranged(points, gap),
    scan.gap == gap,
    every point in points { scan.points.has(point) }
  require every at in start..points.size {
    share_cell(points[at], points[start], gap) == (at < end)
  }

  claim end <= limit and is_start(points, end, gap)
  claim every at in start..end { scan.is_speck(points[at]) == scan.is_speck(points[start]) } by {
    pieces.share_verdict(scan, points[start], points[at])
  }
}

spec fn Round.is_cell_at(self, start: Int, cell: [Point]) -> Bool {
  0 <= start < start + cell.size <= @points.size
    and cell == @points[start..start + cell.size]
    and every at in 0..@points.size {
      share_cell(@points[at], @points[start], @gap) == (start <= at < start + cell.size)
    }
}

spec fn Round.is_touching(self, start: Int, cell: [Point]) -> Bool {
  start < 0 or start >= @points.size or any point in @points {
    share_cell(point, @points[start], @gap) and is_near(point, cell, @gap)
  }
}

// Whether the members have every point before `end` that's near the cell.
spec fn Round.has_near(self, members: [Point], cell: [Point], end: Int) -> Bool {
  every at in 0..min(end, @points.size) {
    if is_near(@points[at], cell, @gap) { members.has(@points[at]) }
  }
}

spec fn Round.is_cell_contained(self, start: Int, members: [Point]) -> Bool {
  0 <= start < @points.size and every point in @points {
    if share_cell(point, @points[start], @gap) { is_contained(@scan, point, members) }
  }
}

// Whether the trail's members are just the points of its cells, and are all in the seed's piece.
spec fn Trail.is_of(self, round: Round, seed: Point) -> Bool {
  opaque

  claim if result {
    @size <= @different <= round.speck_size and @members.size == @different
  }

  @size <= @different <= round.speck_size
    and @members.size == @different
    and are_in_piece(round.scan, seed, @members)
    and (every k in 0..@size {
      @starts[k] < round.points.size and is_start(round.points, @starts[k], round.gap)
    })
    and (every member in @members {
      round.points.has(member)
        and any k in 0..@size { share_cell(member, round.points[@starts[k]], round.gap) }
    })
    and every k in 0..@size {
      every point in round.points {
        if share_cell(point, round.points[@starts[k]], round.gap) { @members.has(point) }
      }
    }
}

// Whether a cell of the seed's piece starts here, and isn't on the trail.
spec fn Trail.is_new(self, round: Round, start: Int, seed: Point) -> Bool {
  is_start(round.points, start, round.gap)
    and start < round.points.size
    and round.scan.joins(seed, round.points[start])
    and every k in 0..@size { @starts[k] != start }
}

spec fn Trail.extends(self, before: Trail) -> Bool {
  before.size <= @size
    and (every k in 0..before.size { @starts[k] == before.starts[k] })
    and every member in before.members { @members.has(member) }
}

// Whether the trail has all that its first few cells touch.
spec fn Trail.is_spread(self, round: Round, done: Int) -> Bool {
  done <= @size and every k in 0..done { round.is_cell_contained(@starts[k], @members) }
}

proof fn trail_is_joined(trail: Trail, round: Round, seed: Point) {
  require trail.is_of(round, seed)
  claim every k in 0..trail.size {
    trail.starts[k] < round.points.size
      and is_start(round.points, trail.starts[k], round.gap)
      and round.scan.joins(seed, round.points[trail.starts[k]])
      and round.scan.is_speck(round.points[trail.starts[k]]) == round.scan.is_speck(seed)
  } by {
    pieces.share_verdict(round.scan, seed, round.points[trail.starts[k]])
  }
}

proof fn cell_is_joined(round: Round, seed: Point, start: Int, cell: [Point]) {
  require round.is_fair(),
    round.is_cell_at(start, cell),
    round.scan.joins(seed, round.points[start])
  claim every point in cell { round.scan.joins(seed, point) } by {
    pieces.joins_next(round.scan, seed, round.points[start], point)
  }
}

proof fn near_is_joined(scan: Scan, seed: Point, cell: [Point], gap: Gap, point: Point) {
  require scan.gap == gap, every member in cell { scan.joins(seed, member) }
  require scan.points.has(point), is_near(point, cell, gap)
  claim scan.joins(seed, point) and scan.is_speck(seed) == scan.is_speck(point)

  prove every member in cell {
    if touch(member, point, gap) { scan.joins(seed, point) }
  } by {
    pieces.joins_next(scan, seed, member, point)
  }

  pieces.share_verdict(scan, seed, point)
}

proof fn touches_artwork(round: Round, seed: Point, cell: [Point]) {
  spec (scan, gap) = (round.scan, round.gap)

  require round.is_fair(), every member in cell { scan.joins(seed, member) }
  require (any mark in round.marks { is_near(mark, cell, gap) })
    or any point in round.artwork { is_near(point, cell, gap) }

  claim not scan.is_speck(seed)

  permutation_has_same_items(round.marks, scan.marks)
  prove every member in cell {
    if scan.is_marked(member) { not scan.is_speck(seed) }
  } by {
    pieces.marked_is_artwork(scan, seed, member)
  }

  prove every point in round.artwork {
    if is_near(point, cell, gap) { not scan.is_speck(seed) }
  } by {
    near_is_joined(scan, seed, cell, gap, point)
  }
}

proof fn neighbor_is_joined(round: Round, seed: Point, cell: [Point], at: Int) {
  spec (scan, gap) = (round.scan, round.gap)

  require round.is_fair(), every member in cell { scan.joins(seed, member) }
  require 0 <= at < round.points.size, round.is_touching(at, cell)

  claim scan.joins(seed, round.points[at])
    and scan.is_speck(seed) == scan.is_speck(round.points[at])

  prove every point in round.points {
    if share_cell(point, round.points[at], gap) and is_near(point, cell, gap) {
      scan.joins(seed, round.points[at])
    }
  } by {
    pieces.joins_next(scan, seed, point, round.points[at])
  }

  pieces.share_verdict(scan, seed, round.points[at])
}

proof fn cell_is_new(trail: Trail, round: Round, seed: Point, start: Int, cell: [Point]) {
  require round.is_fair(), trail.is_of(round, seed), trail.is_new(round, start, seed)
  require round.is_cell_at(start, cell)
  claim are_in_piece(round.scan, seed, trail.members + grid.without_repeats(cell))

  grid.has_each_once(cell, round.gap)
  cell_is_joined(round, seed, start, cell)
  prove every k in 0..trail.size {
    not share_cell(round.points[trail.starts[k]], round.points[start], round.gap)
  }
}

proof fn trail_grows(
  trail: Trail,
  before: Trail,
  round: Round,
  seed: Point,
  start: Int,
  cell: [Point],
) {
  require round.is_fair(), before.is_of(round, seed), before.is_new(round, start, seed)
  require round.is_cell_at(start, cell),
    trail.members == before.members + grid.without_repeats(cell)
  require trail.size == before.size + 1, trail.starts[before.size] == start
  require every k in 0..before.size { trail.starts[k] == before.starts[k] }
  require trail.different == trail.members.size, trail.different <= round.speck_size
  claim trail.is_of(round, seed)
    and trail.extends(before)
    and trail.members.has(round.points[start])

  cell_is_new(before, round, seed, start, cell)
  grid.has_each_once(cell, round.gap)
}

proof fn takes_in_neighbor(
  trail: Trail,
  before: Trail,
  round: Round,
  seed: Point,
  cell: [Point],
  at: Int,
  neighbor: [Point],
) {
  require trail.is_of(round, seed), trail.extends(before), round.is_cell_at(at, neighbor)
  require round.has_near(before.members, cell, at), any k in 0..trail.size { trail.starts[k] == at }
  claim round.has_near(trail.members, cell, at + neighbor.size)
}

proof fn cell_is_contained(round: Round, start: Int, cell: [Point], members: [Point]) {
  require round.is_fair(), round.is_cell_at(start, cell)
  require round.has_near(members, cell, round.points.size)
  require every mark in round.marks { not is_near(mark, cell, round.gap) }
  require every point in round.artwork { not is_near(point, cell, round.gap) }
  claim round.is_cell_contained(start, members)
}

proof fn spreads_one_more(trail: Trail, before: Trail, round: Round, seed: Point, done: Int) {
  require 0 <= done < before.size, before.is_spread(round, done), trail.extends(before)
  require round.is_cell_contained(before.starts[done], trail.members)
  claim trail.is_spread(round, done + 1)
}

proof fn trail_is_speck(trail: Trail, round: Round, seed: Point) {
  require round.is_fair(), trail.is_of(round, seed), trail.members.has(seed)
  require trail.is_spread(round, trail.size)
  claim round.scan.is_speck(seed)

  pieces.small_is_speck(round.scan, seed, trail.members)
}
