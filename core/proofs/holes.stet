// Why peeling loses no point: each hole stands for a waiting corner, and moving those to the front
// closes the holes.

part of pool

spec fn Slab.is_fresh(self) -> Bool { @listing is :due and @count == 0 }

// Whether the points are the whole list's, with a center in place of each one that's waiting.
spec fn has_holes(points: [Point], waiting: [Point], whole: [Point], center: Point) -> Bool {
  opaque

  points.size == whole.size and not waiting.has(center) and every point: Point {
    points.count_of(point) + waiting.count_of(point)
      == whole.count_of(point) + if point == center { waiting.size } else { 0 }
  }
}

// Whether the points are right wherever there's no hole.
spec fn shows(points: [Point], holed: [Point], center: Point) -> Bool {
  points.size == holed.size
    and every at in 0..points.size { holed[at] == points[at] or holed[at] == center }
}

// Whether the pool starts with notes of where the corners are among the points.
spec fn Waiting.is_in(self, pool: [Tagged], points: [Point], center: Point) -> Bool {
  @size <= pool.size
    and @lists.are_of(pool[..@size])
    and are_noted(pool[..@size], @corners, points, @holed, center)
    and has_holes(@holed, @corners, points, center)
}

proof fn starts_afresh(
  slabs: [Slab],
  waiting: Waiting,
  pool: [Tagged],
  points: [Point],
  center: Point,
) {
  require waiting.size == 0, waiting.corners.size == 0, waiting.holed == points
  require waiting.lists.are_of([]), every slab in slabs { slab.is_fresh() }
  claim describe(slabs, points, center) and waiting.is_in(pool, points, center)

  prove pool[..0] == []
}

proof fn notes_one_more(
  notes: [Tagged],
  earlier: [Tagged],
  corners: [Point],
  points: [Point],
  holed: [Point],
  center: Point,
  at: Int,
) {
  require are_noted(earlier, corners, points, holed, center),
    has_holes(holed, corners, points, center)
  require notes.size == earlier.size + 1, every k in 0..earlier.size { notes[k] == earlier[k] }
  require notes[earlier.size].tag == at, 0 <= at < holed.size, holed[at] != center

  spec (more, next) = (corners + [holed[at]], holed.with_item_at(at, center))
  claim are_noted(notes, more, points, next, center) and has_holes(next, more, points, center)
}

spec fn place_in(number: Int, numbering: Shortlist?) -> Int {
  if numbering is some(list) { list.place_of(number) } else { number }
}

// Where in the array an item of the pool was copied from.
spec fn position_of(item: Tagged, slabs: [Slab]) -> Int {
  index = Int(item.tag) / slab_size
  index * slab_size + place_in(item.tag % slab_size, numbering_at(slabs, index))
}

// Whether the items are copies of points in the array, and are all different.
spec fn are_pooled(items: [Tagged], slabs: [Slab], points: [Point], center: Point) -> Bool {
  opaque

  (every item in items { is_pooled(item, slabs, points, center) })
    and every later in 0..items.size {
      every earlier in 0..later { items[earlier].point() != items[later].point() }
    }
}

proof fn corners_are_pooled(
  pooled: [Tagged],
  filled: [Tagged],
  size: Int,
  slabs: [Slab],
  points: [Point],
  center: Point,
) {
  require is_filled(filled, slabs, points, center, points.size), is_permutation(pooled, filled)
  require 0 <= size <= pooled.size, polygon.starts_with_hull(points_of(pooled), size)
  claim are_pooled(pooled[..size], slabs, points, center)
}

proof fn copy_is_there(item: Tagged, slabs: [Slab], points: [Point], center: Point) {
  require is_pooled(item, slabs, points, center), describe(slabs, points, center)

  spec index = Int(item.tag) / slab_size
  spec place = place_in(item.tag % slab_size, numbering_at(slabs, index))
  claim 0 <= place < stretch(points, index).size and 0 <= position_of(item, slabs) < points.size
  claim points[position_of(item, slabs)] == item.point() and item.point() != center
}

proof fn pooled_is_there(items: [Tagged], slabs: [Slab], points: [Point], center: Point) {
  require are_pooled(items, slabs, points, center), describe(slabs, points, center), items.size > 0
  claim is_pooled(items[0], slabs, points, center)
    and 0 <= position_of(items[0], slabs) < points.size
  claim points[position_of(items[0], slabs)] == items[0].point() and items[0].point() != center
}

spec fn Slab.without(self, number: Int) -> Slab {
  if @listing is :due | :unlistable { return Slab { ..self, count: 0 } }
  listing = if @list.is_post(number) { Listing.spent } else { @listing }
  Slab { ..self, count: 0, list: @list.without(number), listing }
}

proof fn still_describes(slab: Slab, points: [Point], center: Point, number: Int) {
  spec place = place_in(number, slab.numbering())

  require slab.describes(points, center),
    is_number(number, slab.numbering(), points, center),
    0 <= place < points.size

  claim slab.without(number).describes(points.with_item_at(place, center), center)

  if slab.listing is :listed | :spent { thin.taken_out(slab.list, points, center, number) }
}

proof fn takes_one_out(
  items: [Tagged],
  slabs: [Slab],
  before: [Slab],
  points: [Point],
  center: Point,
) {
  require items.size > 0,
    are_pooled(items, before, points, center),
    describe(before, points, center)

  spec index = Int(items[0].tag) / slab_size
  spec number = Int(items[0].tag) % slab_size

  require slabs.size == before.size
  require every other in 0..slabs.size {
    slabs[other] == if other == index { before[other].without(number) } else { before[other] }
  }

  spec at = position_of(items[0], before)

  require 0 <= at < points.size

  spec holed = points.with_item_at(at, center)
  claim describe(slabs, holed, center) and are_pooled(items[1..], slabs, holed, center)

  prove every other in 0..slabs.size { slabs[other].describes(stretch(holed, other), center) } by {
    if other == index {
      still_describes(before[index], stretch(points, index), center, number)
    }
  }
}

spec fn others(points: [Point], hole: Point) -> [Point] { points.filter(point => point != hole) }

proof fn others_from(points: [Point], hole: Point, at: Int) {
  require 0 <= at < points.size
  claim others(points[at..], hole)
    == if points[at] == hole {
      others(points[at + 1..], hole)
    } else {
      [points[at]] + others(points[at + 1..], hole)
    }
}

proof fn others_count(points: [Point], hole: Point, point: Point) {
  claim others(points, hole).count_of(point)
    == if point == hole { 0 } else { points.count_of(point) }
  claim others(points, hole).size == points.size - points.count_of(hole)
}

// The points from `end` on that aren't holes now start at `to`, and the earlier ones are untouched.
spec fn is_shifted(points: [Point], original: [Point], hole: Point, end: Int, to: Int) -> Bool {
  0 <= end <= to <= points.size
    and points.size == original.size
    and (every at in 0..end { points[at] == original[at] })
    and points[to..] == others(original[end..], hole)
}

spec fn last_bit(bits: u8, k: Int) -> Int {
  require 0 <= k < 8
  claim 0 <= result < 8

  set_bits_last[bits][k] % 8
}

// How many bits are set from bit k up.
spec fn bits_from(bits: u8, k: Int) -> Int {
  require 0 <= k <= 8

  if k == 8 { 0 } else { (bits >> k).count_ones() }
}

proof fn table_is_right(bits: u8) {
  claim every k in 0..8 { last_bit(bits, k) <= k } by { cases bits }
  claim every k in 0..8 {
    bits_from(bits, k) == bits_from(bits, k + 1) + Int(has_bit(bits, k)) and bits_from(bits, k) <= 8
  } by {
    cases bits
  }

  claim every k in 0..8 {
    not has_bit(bits, k)
      or (0 < bits_from(bits, k) <= 8 and last_bit(bits, 8 - bits_from(bits, k)) == k)
  } by {
    cases bits
  }
}

proof fn shifts_eight(
  points: [Point],
  before: [Point],
  original: [Point],
  hole: Point,
  from: Int,
  to: Int,
  bits: u8,
) {
  require 0 <= from, is_shifted(before, original, hole, from + 8, to), points.size == before.size
  require every k in 0..8 { has_bit(bits, k) == (original[from + k] != hole) }
  require every k in 0..8 { points[to - 8 + k] == before[from + last_bit(bits, k)] }
  require every at in 0..points.size { to - 8 <= at < to or points[at] == before[at] }
  claim bits.count_ones() <= 8 and is_shifted(points, original, hole, from, to - bits.count_ones())

  shifts_from(points, original, hole, from, to, bits, 0)
}

proof fn shifts_from(
  points: [Point],
  original: [Point],
  hole: Point,
  from: Int,
  to: Int,
  bits: u8,
  k: Int,
) {
  require 0 <= from, from + 8 <= to <= points.size, points.size == original.size, 0 <= k <= 8
  require points[to..] == others(original[from + 8..], hole)
  require every bit in 0..8 { has_bit(bits, bit) == (original[from + bit] != hole) }
  require every bit in 0..8 { points[to - 8 + bit] == original[from + last_bit(bits, bit)] }
  decreases 8 - k
  claim 0 <= bits_from(bits, k) <= 8
    and points[to - bits_from(bits, k)..] == others(original[from + k..], hole)

  if k == 8 { return }
  table_is_right(bits)
  shifts_from(points, original, hole, from, to, bits, k + 1)
  others_from(original, hole, from + k)
}

proof fn holes_are_there(points: [Point], waiting: [Point], whole: [Point], center: Point) {
  require has_holes(points, waiting, whole, center)
  claim waiting.size <= points.size - others(points, center).size
  claim if waiting.size == 0 { is_permutation(points, whole) }
}

proof fn holes_close(
  points: [Point],
  holed: [Point],
  waiting: [Point],
  whole: [Point],
  center: Point,
  gap: Int,
) {
  require has_holes(holed, waiting, whole, center),
    waiting.size <= gap <= points.size,
    points.size == holed.size
  require points[..waiting.size] == waiting, points[gap..] == others(holed, center)
  require every at in waiting.size..gap { points[at] == center }
  claim is_permutation(points, whole)
  claim every point in points[waiting.size..] { holed.has(point) }

  middle = points[waiting.size..gap]
  others_count(holed, center, center)
  prove every point: Point { points.count_of(point) == whole.count_of(point) } by {
    count_of_copies(middle, center, point)
  }
}

proof fn count_of_copies(points: [Point], center: Point, point: Point) {
  require every other in points { other == center }
  claim points.count_of(point) == if point == center { points.size } else { 0 }
}
