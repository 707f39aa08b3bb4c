// Why each layer sees just the points that are left: each hole stands for a waiting corner.

part of pool

spec fn Slab.is_fresh(self) -> Bool { @listing is :due and @count == 0 }

// Whether the points are the whole list's, with a center in place of each one that's waiting.
spec fn has_holes(points: [Point], waiting: [Point], whole: [Point], center: Point) -> Bool {
  opaque

  points.size == whole.size and not waiting.has(center) and every point: Point {
    points.count_of(point) + waiting.count_of(point)
      == whole.count_of(point) + if point == center { waiting.size } else { 0 }
  }
}

// Whether the points are right wherever there's no hole.
spec fn shows(points: [Point], holed: [Point], center: Point) -> Bool {
  points.size == holed.size
    and every at in 0..points.size { holed[at] == points[at] or holed[at] == center }
}

// Whether the pool starts with notes of where the corners are among the points.
spec fn Waiting.is_in(self, pool: [Slot], points: [Point], center: Point) -> Bool {
  @size <= pool.size
    and @lists.are_of(pool[..@size])
    and are_noted(pool[..@size], @corners, points, @holed, center)
    and has_holes(@holed, @corners, points, center)
}

proof fn starts_afresh(
  slabs: [Slab],
  waiting: Waiting,
  pool: [Slot],
  points: [Point],
  center: Point,
) {
  require waiting.size == 0, waiting.corners.size == 0, waiting.holed == points
  require waiting.lists.are_of([]), every slab in slabs { slab.is_fresh() }
  claim describe(slabs, points, center) and waiting.is_in(pool, points, center)

  prove pool[..0] == []
}

proof fn notes_one_more(
  notes: [Note],
  earlier: [Note],
  corners: [Point],
  points: [Point],
  holed: [Point],
  center: Point,
  at: Int,
) {
  require are_noted(earlier, corners, points, holed, center),
    has_holes(holed, corners, points, center)
  require notes.size == earlier.size + 1, every k in 0..earlier.size { notes[k] == earlier[k] }
  require notes[earlier.size].position() == at, 0 <= at < holed.size, holed[at] != center

  spec (more, next) = (corners + [holed[at]], holed.with_item_at(at, center))
  claim are_noted(notes, more, points, next, center) and has_holes(next, more, points, center)
}

spec fn place_in(number: Int, numbering: Shortlist?) -> Int {
  if numbering is some(list) { list.place_of(number) } else { number }
}

// Where in the array an item of the pool was copied from.
spec fn position_of(item: Survivor, slabs: [Slab]) -> Int {
  index = Int(item.origin()) / slab_size
  index * slab_size + place_in(item.origin() % slab_size, numbering_at(slabs, index))
}

// Whether the items are copies of points in the array, and are all different.
spec fn are_pooled(items: [Survivor], slabs: [Slab], points: [Point], center: Point) -> Bool {
  opaque

  (every item in items { is_pooled(item, slabs, points, center) })
    and every later in 0..items.size {
      every earlier in 0..later { items[earlier].point() != items[later].point() }
    }
}

proof fn corners_are_pooled(
  pooled: [Survivor],
  filled: [Survivor],
  size: Int,
  slabs: [Slab],
  points: [Point],
  center: Point,
) {
  require is_filled(filled, slabs, points, center, points.size), is_permutation(pooled, filled)
  require 0 <= size <= pooled.size, polygon.starts_with_hull(points_of(pooled), size)
  claim are_pooled(pooled[..size], slabs, points, center)
}

proof fn copy_is_there(item: Survivor, slabs: [Slab], points: [Point], center: Point) {
  require is_pooled(item, slabs, points, center), describe(slabs, points, center)

  spec index = Int(item.origin()) / slab_size
  spec place = place_in(item.origin() % slab_size, numbering_at(slabs, index))
  claim 0 <= place < stretch(points, index).size and 0 <= position_of(item, slabs) < points.size
  claim points[position_of(item, slabs)] == item.point() and item.point() != center
}

proof fn pooled_is_there(items: [Survivor], slabs: [Slab], points: [Point], center: Point) {
  require are_pooled(items, slabs, points, center), describe(slabs, points, center), items.size > 0
  claim is_pooled(items[0], slabs, points, center)
    and 0 <= position_of(items[0], slabs) < points.size
  claim points[position_of(items[0], slabs)] == items[0].point() and items[0].point() != center
}

spec fn Slab.without(self, number: Int) -> Slab {
  if @listing is :due | :unlistable { return Slab { ..self, count: 0 } }
  listing = if @list.is_post(number) { Listing.spent } else { @listing }
  Slab { ..self, count: 0, list: @list.without(number), listing }
}

proof fn still_describes(slab: Slab, points: [Point], center: Point, number: Int) {
  spec place = place_in(number, slab.numbering())

  require slab.describes(points, center),
    is_number(number, slab.numbering(), points, center),
    0 <= place < points.size

  claim slab.without(number).describes(points.with_item_at(place, center), center)

  if slab.listing is :listed | :spent { thin.taken_out(slab.list, points, center, number) }
}

proof fn takes_one_out(
  items: [Survivor],
  slabs: [Slab],
  before: [Slab],
  points: [Point],
  center: Point,
) {
  require items.size > 0,
    are_pooled(items, before, points, center),
    describe(before, points, center)

  spec index = Int(items[0].origin()) / slab_size
  spec number = Int(items[0].origin()) % slab_size

  require slabs.size == before.size
  require every other in 0..slabs.size {
    slabs[other] == if other == index { before[other].without(number) } else { before[other] }
  }

  spec at = position_of(items[0], before)

  require 0 <= at < points.size

  spec holed = points.with_item_at(at, center)
  claim describe(slabs, holed, center) and are_pooled(items[1..], slabs, holed, center)

  prove every other in 0..slabs.size { slabs[other].describes(stretch(holed, other), center) } by {
    if other == index {
      still_describes(before[index], stretch(points, index), center, number)
    }
  }
}

// Once the corners are at the front, what follows them is what the next layer would have seen.
proof fn rest_was_seen(
  points: [Point],
  holed: [Point],
  waiting: [Point],
  whole: [Point],
  center: Point,
) {
  require has_holes(holed, waiting, whole, center), is_permutation(points, whole)
  require waiting.size <= points.size, points[..waiting.size] == waiting
  claim every point in points[waiting.size..] { holed.has(point) } by {
    permutation_count_of(points, whole, point)
    count_of_concat(waiting, points[waiting.size..], point)
  }
}
