// Why each layer sees just the points that are left: each hole stands for a waiting corner.

part of waiting

// Whether the points are the whole list's, with a center in place of each one that's waiting.
spec fn has_holes(points: [Point], waiting: [Point], whole: [Point], center: Point) -> Bool {
  opaque

  points.size == whole.size and not waiting.has(center) and every point: Point {
    points.count_of(point) + waiting.count_of(point)
      == whole.count_of(point) + if point == center { waiting.size } else { 0 }
  }
}

// Whether the pool starts with notes of where the corners are among the points.
pub spec fn Waiting.is_in(self, pool: [Slot], points: [Point], center: Point) -> Bool {
  @size <= pool.size
    and @lists.are_of(pool[..@size])
    and are_noted(pool[..@size], @corners, points, @holed, center)
    and has_holes(@holed, @corners, points, center)
}

pub proof fn starts_afresh(
  slabs: [Slab],
  waiting: Waiting,
  pool: [Slot],
  points: [Point],
  center: Point,
) {
  require waiting.size == 0, waiting.corners.size == 0, waiting.holed == points
  require waiting.lists.are_of([]), every slab in slabs { slab.is_fresh() }
  claim describe(slabs, points, center) and waiting.is_in(pool, points, center)

  prove pool[..0] == []
}

proof fn notes_one_more(
  notes: [Note],
  earlier: [Note],
  corners: [Point],
  points: [Point],
  holed: [Point],
  center: Point,
  at: Int,
) {
  require are_noted(earlier, corners, points, holed, center),
    has_holes(holed, corners, points, center)
  require notes.size == earlier.size + 1, every k in 0..earlier.size { notes[k] == earlier[k] }
  require notes[earlier.size].position() == at, 0 <= at < holed.size, holed[at] != center

  spec (more, next) = (corners + [holed[at]], holed.with_item_at(at, center))
  claim are_noted(notes, more, points, next, center) and has_holes(next, more, points, center)
}

// Once the corners are at the front, what follows them is what the next layer would have seen.
proof fn rest_was_seen(
  points: [Point],
  holed: [Point],
  waiting: [Point],
  whole: [Point],
  center: Point,
) {
  require has_holes(holed, waiting, whole, center), is_permutation(points, whole)
  require waiting.size <= points.size, points[..waiting.size] == waiting
  claim every point in points[waiting.size..] { holed.has(point) } by {
    permutation_count_of(points, whole, point)
    count_of_concat(waiting, points[waiting.size..], point)
  }
}
