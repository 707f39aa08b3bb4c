// Tells specks from artwork, in fixed space.
//
// A search follows touching cells until it has a whole speck, or else finds that it's in artwork.
// So it never holds more cells than the speck size. Its verdict is remembered for all of them, and
// a later search stops as soon as it meets artwork.
//
// An array that's too large for the verdicts is judged in rounds. After each, its artwork stays in
// order at the front, where later searches can meet it. Its specks are out of their sight, which
// does no harm, since what's left of a speck is still small and unmarked.

import ./grid { Gap }
import ./point { Point }
import ./verdicts { Block }

pub const max_speck_size = 1000
pub const max_marks = 100

pub type SpeckSize = Int where 0 <= it <= max_speck_size

// The points that a round judges, and the others that make a piece artwork by touching it. Each
// list is arranged in the grid.
type Round { points: [Point], artwork: [Point], marks: [Point], gap: Gap, speck_size: SpeckSize }

// The start of each cell that a search has found, and how many different points those have.
type Trail {
  starts: [Size; max_speck_size] = [0; max_speck_size],
  size: SpeckSize = 0,
  different: SpeckSize = 0,
}

// Moves the specks' points to the front, and counts them.
pub fn set_aside(edit points: [Point], gap: Gap, speck_size: SpeckSize, marks: [Point]) -> Size {
  require marks.size <= max_marks

  var room = [Point { x: 0, y: 0 }; max_marks]
  edit arranged_marks = room[..marks.size]
  arranged_marks.copy_from(marks)
  grid.arrange(edit arranged_marks, gap)
  grid.arrange(edit points, gap)

  // The verdicts are on the stack, and clearing more than are needed would take a while. The larger
  // room is 3.2 MB, for 12.8 million points.
  artwork = if points.size <= 131_072 {
    sift_in<2048>(edit points, gap, speck_size, arranged_marks)
  } else {
    sift_in<200_000>(edit points, gap, speck_size, arranged_marks)
  }

  points.reverse()
  points.size - artwork
}

fn sift_in<block_count>(
  edit points: [Point],
  gap: Gap,
  speck_size: SpeckSize,
  marks: [Point],
) -> Size {
  var known = [Block.new(); block_count]
  sift(edit known, edit points, gap, speck_size, marks)
}

// Moves the artwork to the front, and counts its points.
fn sift(
  edit known: [Block],
  edit points: [Point],
  gap: Gap,
  speck_size: SpeckSize,
  marks: [Point],
) -> Size {
  require not known.is_empty()

  var kept: Size = 0, judged: Size = 0
  while judged < points.size {
    round = Round { points: points[judged..], artwork: points[..kept], marks, gap, speck_size }
    size = round.judge(edit known)
    kept += keep_artwork(edit points[kept..judged + size], judged - kept, known, gap)
    judged += size
  }

  kept
}

// Finds a verdict for the start of each cell that there's room for, and returns where those end.
fn Round.judge(self, edit known: [Block]) -> Size {
  verdicts.forget(edit known)

  var trail = Trail {}, at: Size = 0
  while at < @points.size and at / verdicts.per_block < known.size {
    if not verdicts.is_speck(known, at) and not verdicts.is_artwork(known, at) {
      is_speck = @search(at, known, edit trail)
      verdicts.remember(edit known, at, is_speck)
      for start in trail.starts[..trail.size] { verdicts.remember(edit known, start, is_speck) }
    }

    at = grid.cell_end(@points, at, @gap)
  }

  at
}

// Whether the cell that starts here is in a speck. The trail is left with cells of the same piece.
fn Round.search(self, first: Size, known: [Block], edit trail: Trail) -> Bool {
  (trail.size, trail.different) = (0, 0)
  if not trail.add(first, @cell_at(first), @speck_size) { return false }

  var done: Size = 0
  while done < trail.size {
    if not @spread(@cell_at(trail.starts[done]), known, edit trail) { return false }
    done += 1
  }

  true
}

// Adds the cells that touch one to the trail. Returns false if that shows them to be artwork.
fn Round.spread(self, cell: [Point], known: [Block], edit trail: Trail) -> Bool {
  if grid.any_touches(@marks, cell, @gap) or grid.any_touches(@artwork, cell, @gap) { return false }

  var at = grid.next_touching(@points, 0, cell, @gap)
  while at < @points.size {
    if verdicts.is_artwork(known, at) { return false }
    neighbor = @cell_at(at)
    if not trail.has(at) and not trail.add(at, neighbor, @speck_size) { return false }
    at = grid.next_touching(@points, at + neighbor.size, cell, @gap)
  }

  true
}

fn Round.cell_at(self, start: Size) -> [Point] {
  @points[start..grid.cell_end(@points, start, @gap)]
}

fn Trail.has(self, start: Size) -> Bool { @starts[..@size].has(start) }

// Adds a cell, unless that would make too many points for a speck.
fn Trail.add(edit self, start: Size, cell: [Point], speck_size: SpeckSize) -> Bool {
  different = @different + grid.count_different(cell)
  if different > speck_size { return false }
  @starts[@size] = start
  (@size, @different) = (@size + 1, different)
  true
}

// Of the cells that were judged, which start at `from`, moves the artwork to the front in order,
// and counts its points.
fn keep_artwork(edit points: [Point], from: Size, known: [Block], gap: Gap) -> Size {
  var kept: Size = 0, start = from
  while start < points.size {
    end = grid.cell_end(points, start, gap)
    if verdicts.is_artwork(known, start - from) {
      for at in start..end {
        points.swap(kept, at)
        kept += 1
      }
    }

    start = end
  }

  kept
}
