// Why the pool gets every corner: what's remembered about a slab stays true of its points.

part of slab

// A slab's points. There are none beyond the array's end.
pub spec fn stretch(points: [Point], index: Int) -> [Point] {
  require index >= 0

  points[min(index * slab_size, points.size)..min((index + 1) * slab_size, points.size)]
}

// Whether the points are right wherever there's no hole.
pub spec fn shows(points: [Point], holed: [Point], center: Point) -> Bool {
  points.size == holed.size
    and every at in 0..points.size { holed[at] == points[at] or holed[at] == center }
}

pub spec fn Slab.is_fresh(self) -> Bool { @listing is :due and @count == 0 }

// The list that a slab's numbers are positions on, if there is one.
spec fn Slab.numbering(self) -> Shortlist? {
  if @listing is :listed | :spent { @list } else { none }
}

spec fn numbering_at(slabs: [Slab], index: Int) -> Shortlist? {
  if 0 <= index < slabs.size { slabs[index].numbering() } else { none }
}

// The point for each number.
spec fn numbered(numbering: Shortlist?, points: [Point]) -> [Point] {
  if numbering is some(list) { list.points() } else { points }
}

// Whether a number stands for a point that's still there, and isn't a hole.
spec fn is_number(number: Int, numbering: Shortlist?, points: [Point], center: Point) -> Bool {
  0 <= number < slab_size
    and if numbering is some(list) {
      list.has(number)
    } else {
      number < points.size and points[number] != center
    }
}

spec fn are_survivors(
  numbers: [i32],
  numbering: Shortlist?,
  points: [Point],
  center: Point,
) -> Bool {
  (every number in numbers { is_number(number, numbering, points, center) })
    and covers(picked(numbered(numbering, points), numbers, center), points)
}

spec fn Slab.describes(self, points: [Point], center: Point) -> Bool {
  opaque

  (@listing is :due | :unlistable or @list.is_of(points, center))
    and (@listing is not :listed or @list.holds(points, center))
    and (@count == 0
      or (@listing is :listed | :unlistable
        and are_survivors(@survivors[..@count], @numbering(), points, center)))
}

spec fn Slab.without(self, number: Int) -> Slab {
  if @listing is :due | :unlistable { return Slab { ..self, count: 0 } }
  listing = if @list.is_post(number) { Listing.spent } else { @listing }
  Slab { ..self, count: 0, list: @list.without(number), listing }
}

pub spec fn describe(slabs: [Slab], points: [Point], center: Point) -> Bool {
  every index in 0..slabs.size { slabs[index].describes(stretch(points, index), center) }
}

// Whether a survivor is a copy of the point that its origin stands for, in a slab at `start`.
spec fn is_copy(
  item: Survivor,
  numbering: Shortlist?,
  points: [Point],
  start: Int,
  center: Point,
) -> Bool {
  is_number(item.origin() - start, numbering, points, center)
    and numbered(numbering, points)[item.origin() - start] == item.point()
}

pub spec fn with_center(items: [Survivor], center: Point) -> [Point] {
  opaque

  claim result.size == items.size + 1 and result[items.size] == center
  claim every at in 0..items.size { result[at] == items[at].point() }

  points_of(items) + [center]
}

// Whether the items are copies from one slab, and cover it with the center.
spec fn stand_for(
  items: [Survivor],
  numbering: Shortlist?,
  points: [Point],
  start: Int,
  center: Point,
) -> Bool {
  (every item in items { is_copy(item, numbering, points, start, center) })
    and covers(with_center(items, center), points)
}

// Whether an item is a copy of a point that's somewhere in the array.
spec fn is_pooled(item: Survivor, slabs: [Slab], points: [Point], center: Point) -> Bool {
  index = Int(item.origin()) / slab_size
  is_copy(item, numbering_at(slabs, index), stretch(points, index), index * slab_size, center)
}

// Whether the items stand for the slabs before `end`.
pub spec fn is_filled(
  items: [Survivor],
  slabs: [Slab],
  points: [Point],
  center: Point,
  end: Int,
) -> Bool {
  opaque

  0 <= end <= points.size
    and (every item in items {
      item.origin() / slab_size * slab_size < end and is_pooled(item, slabs, points, center)
    })
    and covers(with_center(items, center), points[..end])
}

spec fn place_in(number: Int, numbering: Shortlist?) -> Int {
  if numbering is some(list) { list.place_of(number) } else { number }
}

// Where in the array an item of the pool was copied from.
spec fn position_of(item: Survivor, slabs: [Slab]) -> Int {
  index = Int(item.origin()) / slab_size
  index * slab_size + place_in(item.origin() % slab_size, numbering_at(slabs, index))
}

// Whether the items are copies of points in the array, and are all different.
pub spec fn are_pooled(items: [Survivor], slabs: [Slab], points: [Point], center: Point) -> Bool {
  opaque

  (every item in items { is_pooled(item, slabs, points, center) })
    and every later in 0..items.size {
      every earlier in 0..later { items[earlier].point() != items[later].point() }
    }
}

pub proof fn fills_one_more(
  earlier: [Survivor],
  added: [Survivor],
  slabs: [Slab],
  before: [Slab],
  points: [Point],
  center: Point,
  index: Int,
) {
  spec start = index * slab_size
  spec end = min(start + slab_size, points.size)

  require 0 <= start < points.size, is_filled(earlier, before, points, center, start)
  require slabs.size == before.size,
    every other in 0..slabs.size { other == index or slabs[other] == before[other] }
  require stand_for(added, numbering_at(slabs, index), stretch(points, index), start, center)

  claim is_filled(earlier + added, slabs, points, center, end)

  outer = with_center(earlier + added, center)
  cover.covers_more(outer, with_center(earlier, center), points[..start])
  cover.covers_more(outer, with_center(added, center), stretch(points, index))
}

proof fn numbers_survive(
  numbers: [i32],
  items: [Survivor],
  numbering: Shortlist?,
  points: [Point],
  start: Int,
  center: Point,
) {
  require stand_for(items, numbering, points, start, center),
    items.size == numbers.size,
    start % slab_size == 0,
    start >= 0
  require every k, item in items { numbers[k] == item.origin() % slab_size }
  claim are_survivors(numbers, numbering, points, center)
}

proof fn covers_one_more(
  items: [Survivor],
  earlier: [Survivor],
  survivors: [i32],
  points: [Point],
  at: Int,
  size: Int,
  center: Point,
) {
  require 0 <= at, 0 <= size, at + size <= points.size, cover.are_places(survivors, size)
  require earlier.size <= items.size, every k in 0..earlier.size { items[k] == earlier[k] }
  require covers(with_center(earlier, center), points[..at])
  require covers(picked(points[at..], survivors, center), points[at..][..size])
  require every place in survivors {
    points[at + place] == center
      or any found in 0..items.size { items[found].point() == points[at + place] }
  }

  claim covers(with_center(items, center), points[..at + size])
}

pub proof fn copy_is_there(item: Survivor, slabs: [Slab], points: [Point], center: Point) {
  require is_pooled(item, slabs, points, center), describe(slabs, points, center)

  spec index = Int(item.origin()) / slab_size
  spec place = place_in(item.origin() % slab_size, numbering_at(slabs, index))
  claim 0 <= place < stretch(points, index).size and 0 <= position_of(item, slabs) < points.size
  claim points[position_of(item, slabs)] == item.point() and item.point() != center
}

pub proof fn pooled_is_there(items: [Survivor], slabs: [Slab], points: [Point], center: Point) {
  require are_pooled(items, slabs, points, center), describe(slabs, points, center), items.size > 0
  claim is_pooled(items[0], slabs, points, center)
    and 0 <= position_of(items[0], slabs) < points.size
  claim points[position_of(items[0], slabs)] == items[0].point() and items[0].point() != center
}

proof fn still_describes(slab: Slab, points: [Point], center: Point, number: Int) {
  spec place = place_in(number, slab.numbering())

  require slab.describes(points, center),
    is_number(number, slab.numbering(), points, center),
    0 <= place < points.size

  claim slab.without(number).describes(points.with_item_at(place, center), center)

  if slab.listing is :listed | :spent { thin.taken_out(slab.list, points, center, number) }
}

pub proof fn takes_one_out(
  items: [Survivor],
  slabs: [Slab],
  before: [Slab],
  points: [Point],
  center: Point,
) {
  require items.size > 0,
    are_pooled(items, before, points, center),
    describe(before, points, center)

  spec index = Int(items[0].origin()) / slab_size
  spec number = Int(items[0].origin()) % slab_size

  require slabs.size == before.size
  require every other in 0..slabs.size {
    slabs[other] == if other == index { before[other].without(number) } else { before[other] }
  }

  spec at = position_of(items[0], before)

  require 0 <= at < points.size

  spec holed = points.with_item_at(at, center)
  claim describe(slabs, holed, center) and are_pooled(items[1..], slabs, holed, center)

  prove every other in 0..slabs.size { slabs[other].describes(stretch(holed, other), center) } by {
    if other == index {
      still_describes(before[index], stretch(points, index), center, number)
    }
  }
}
