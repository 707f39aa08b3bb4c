// Tells specks from artwork, in fixed space.
//
// A search follows touching cells until it has a whole speck, or else finds that it's in artwork.
// So it never holds more cells than the speck size. Its verdict is remembered for all of them, and
// a later search stops as soon as it meets artwork.
//
// An array that's too large for the verdicts is judged in rounds. After each, its artwork stays in
// order at the front, where later searches can meet it. Its specks are out of their sight, which
// does no harm, since what's left of a speck is still small and unmarked.

part proofs/specks

import ./grid { Gap, is_arranged, is_cell, is_near, is_start, precedes, share_cell }
import ./point { Point }
import ./verdicts { Block }
import ./proofs/pieces { are_in_piece, is_contained }
import ./proofs/rules { Scan, touch }

pub const max_speck_size = 1000
pub const max_marks = 100

pub type SpeckSize = Int where 0 <= it <= max_speck_size

// The points that a round judges, and the others that make a piece artwork by touching it. Each
// list is arranged in the grid.
type Round {
  points: [Point],
  artwork: [Point],
  marks: [Point],
  gap: Gap,
  speck_size: SpeckSize,
  scan: ProofOnly<Scan>,
}

// The start of each cell that a search has found, and how many different points those have.
type Trail {
  starts: [Size; max_speck_size] = [0; max_speck_size],
  size: SpeckSize = 0,
  different: SpeckSize = 0,
  members: ProofOnly<List<Point>> = proof_only([]),
}

// Moves the specks' points to the front, and counts them.
pub fn set_aside(edit points: [Point], gap: Gap, speck_size: SpeckSize, marks: [Point]) -> Size {
  spec scan = Scan { points: old points, gap, speck_size, marks }
  require marks.size <= max_marks
  claim is_permutation(points, old points)
  claim result <= points.size
  claim every at in 0..points.size { scan.is_speck(points[at]) == (at < result) }

  var room = [Point { x: 0, y: 0 }; max_marks]
  edit arranged_marks = room[..marks.size]
  arranged_marks.copy_from(marks)
  grid.arrange(edit arranged_marks, gap)
  grid.arrange(edit points, gap)

  // The verdicts are on the stack, and clearing more than are needed would take a while. The larger
  // room is 3.2 MB, for 12.8 million points.
  artwork = if points.size <= 131_072 {
    sift_in<2048>(edit points, gap, speck_size, arranged_marks, proof_only(scan))
  } else {
    sift_in<200_000>(edit points, gap, speck_size, arranged_marks, proof_only(scan))
  }

  points.reverse()
  points.size - artwork
}

fn sift_in<block_count>(
  edit points: [Point],
  gap: Gap,
  speck_size: SpeckSize,
  marks: [Point],
  scan: ProofOnly<Scan>,
) -> Size {
  proved require is_permutation(points, scan.points) and is_arranged(points, gap)
  proved require are_settings(scan, gap, speck_size, marks)
  claim is_permutation(points, scan.points) and is_sifted(points, result, points.size, scan)

  var known = [Block.new(); block_count]
  sift(edit known, edit points, gap, speck_size, marks, scan)
}

// Moves the artwork to the front, and counts its points.
fn sift(
  edit known: [Block],
  edit points: [Point],
  gap: Gap,
  speck_size: SpeckSize,
  marks: [Point],
  scan: ProofOnly<Scan>,
) -> Size {
  require not known.is_empty()
  proved require is_permutation(points, scan.points) and is_arranged(points, gap)
  proved require are_settings(scan, gap, speck_size, marks)
  claim is_permutation(points, scan.points) and is_sifted(points, result, points.size, scan)

  var kept: Size = 0, judged: Size = 0
  while judged < points.size {
    decreases points.size - judged
    invariant is_permutation(points, scan.points) and is_sifted(points, kept, judged, scan)
    invariant is_in_order(points, kept, judged, gap)

    round = Round {
      points: points[judged..],
      artwork: points[..kept],
      marks,
      gap,
      speck_size,
      scan,
    }

    size = round.judge(edit known)
    kept = keep_artwork(edit points, kept, judged, judged + size, known, gap, scan)
    judged += size
  }

  kept
}

// Finds a verdict for the start of each cell that there's room for, and returns where those end.
fn Round.judge(self, edit known: [Block]) -> Size {
  require not known.is_empty(), not @points.is_empty()
  proved require @is_fair()
  claim 0 < result <= @points.size and is_start(@points, result, @gap)
  claim are_right(known, @points, @scan) and are_judged(known, @points, result, @gap)

  verdicts.forget(edit known)

  var trail = Trail {}, at: Size = 0
  while at < @points.size and at / verdicts.per_block < known.size {
    decreases @points.size - at
    invariant is_start(@points, at, @gap)
    invariant are_right(known, @points, @scan) and are_judged(known, @points, at, @gap)

    if not verdicts.is_speck(known, at) and not verdicts.is_artwork(known, at) {
      is_speck = @search(at, known, edit trail)
      verdicts.remember(edit known, at, is_speck)
      for start in trail.starts[..trail.size] {
        invariant are_right(known, @points, @scan) and are_judged(known, @points, at + 1, @gap)

        verdicts.remember(edit known, start, is_speck)
      }
    }

    at = grid.cell_end(@points, at, @gap)
  }

  at
}

// Whether the cell that starts here is in a speck. The trail is left with cells of the same piece.
fn Round.search(self, first: Size, known: [Block], edit trail: Trail) -> Bool {
  require first < @points.size
  proved require @is_fair() and is_start(@points, first, @gap) and are_right(known, @points, @scan)
  claim result == @scan.is_speck(@points[first])
  claim every k in 0..trail.size {
    trail.starts[k] < @points.size and @scan.is_speck(@points[trail.starts[k]]) == result
  }

  spec seed = @points[first]
  (trail.size, trail.different) = (0, 0)
  trail.members = proof_only([])
  proof pieces.joins_itself(@scan, seed)
  if not @add_cell(first, @cell_at(first), edit trail, proof_only(seed)) { return false }

  var done: Size = 0
  while done < trail.size {
    decreases max_speck_size - done

    // The trail is within the seed's piece, and has all that its first few cells touch.
    invariant done <= trail.size and trail.is_of(self, seed) and trail.members.has(seed)
    invariant trail.is_spread(self, done)

    spec before = trail
    proof trail_is_joined(trail, self, seed)
    may_be_speck = @spread(trail.starts[done], known, edit trail, proof_only(seed))
    proof trail_is_joined(trail, self, seed)
    if not may_be_speck { return false }
    proof spreads_one_more(trail, before, self, seed, done)
    done += 1
  }

  proof trail_is_speck(trail, self, seed)
  proof trail_is_joined(trail, self, seed)
  true
}

// Adds the cells that touch one to the trail. Returns false if that shows them to be artwork.
fn Round.spread(
  self,
  start: Size,
  known: [Block],
  edit trail: Trail,
  seed: ProofOnly<Point>,
) -> Bool {
  require start < @points.size
  proved require @is_fair() and is_start(@points, start, @gap) and are_right(known, @points, @scan)
  proved require trail.is_of(self, seed) and @scan.joins(seed, @points[start])
  claim trail.is_of(self, seed) and trail.extends(old trail)
  claim if result { @is_cell_contained(start, trail.members) } else { not @scan.is_speck(seed) }

  cell = @cell_at(start)
  if grid.any_touches(@marks, cell, @gap) or grid.any_touches(@artwork, cell, @gap) {
    proof touches_artwork(self, seed, cell)
    return false
  }

  var at = grid.next_touching(@points, 0, cell, @gap)
  while at < @points.size {
    decreases @points.size - at

    // The trail has every point so far that touches the cell.
    invariant is_start(@points, at, @gap) and @is_touching(at, cell)
    invariant trail.is_of(self, seed) and trail.extends(old trail)
    invariant @has_near(trail.members, cell, at)

    proof neighbor_is_joined(self, seed, cell, at)
    if verdicts.is_artwork(known, at) { return false }
    neighbor = @cell_at(at)

    spec before = trail
    if not trail.has(at) and not @add_cell(at, neighbor, edit trail, seed) { return false }
    proof takes_in_neighbor(trail, before, self, seed, cell, at, neighbor)
    at = grid.next_touching(@points, at + neighbor.size, cell, @gap)
  }

  proof cell_is_contained(self, start, cell, trail.members)
  true
}

fn Round.cell_at(self, start: Size) -> [Point] {
  require start < @points.size
  proved require @is_fair() and is_start(@points, start, @gap)
  claim 0 < result.size <= @points.size - start and @is_cell_at(start, result)
  claim is_cell(result, @gap) and is_start(@points, start + result.size, @gap)

  @points[start..grid.cell_end(@points, start, @gap)]
}

fn Trail.has(self, start: Size) -> Bool {
  claim result == any k in 0..@size { @starts[k] == start }

  @starts[..@size].has(start)
}

// Adds a cell to the trail, unless that would make too many points for a speck.
fn Round.add_cell(
  self,
  start: Size,
  cell: [Point],
  edit trail: Trail,
  seed: ProofOnly<Point>,
) -> Bool {
  proved require @is_fair() and trail.is_of(self, seed) and trail.is_new(self, start, seed)
  proved require @is_cell_at(start, cell)
  claim trail.is_of(self, seed) and trail.extends(old trail)
  claim if result {
    trail.size > 0 and trail.starts[trail.size - 1] == start and trail.members.has(@points[start])
  } else {
    not @scan.is_speck(seed) and trail.size == old trail.size
  }

  spec members = trail.members + grid.without_repeats(cell)
  proof cell_is_new(trail, self, seed, start, cell)
  different = trail.different + grid.count_different(cell)
  if different > @speck_size {
    proof pieces.large_is_artwork(@scan, seed, members)
    return false
  }

  trail.starts[trail.size] = start
  (trail.size, trail.different) = (trail.size + 1, different)
  trail.members = proof_only(members)
  proof trail_grows(trail, old trail, self, seed, start, cell)
  true
}

// Moves the artwork of the cells that a round has judged down to follow what's been kept, in order,
// and counts it all.
fn keep_artwork(
  edit points: [Point],
  kept: Size,
  from: Size,
  to: Size,
  known: [Block],
  gap: Gap,
  scan: ProofOnly<Scan>,
) -> Size {
  spec judged = (old points)[from..]
  require kept <= from <= to <= points.size
  proved require is_sifted(points, kept, from, scan) and is_in_order(points, kept, from, gap)
  proved require are_right(known, judged, scan) and are_judged(known, judged, to - from, gap)
  proved require is_start(judged, to - from, gap) and scan.gap == gap
  proved require every point in judged { scan.points.has(point) }
  claim is_permutation(points, old points)
  claim is_sifted(points, result, to, scan) and is_in_order(points, result, to, gap)

  var size = kept, start = from
  while start < to {
    decreases to - start
    invariant from <= start <= to and is_start(judged, start - from, gap)
    invariant is_permutation(points, old points) and points[start..] == judged[start - from..]
    invariant is_sifted(points, size, start, scan) and is_in_order(points, size, start, gap)

    end = start + grid.cell_end(points[start..], 0, gap)
    proof cell_has_one_verdict(judged, start - from, end - from, to - from, gap, scan)
    if verdicts.is_artwork(known, start - from) {
      for at in start..end {
        invariant is_permutation(points, old points) and points[at..] == judged[at - from..]
        invariant is_sifted(points, size, at, scan) and is_in_order(points, size, at, gap)

        points.swap(size, at)
        size += 1
      }
    }

    start = end
  }

  size
}
