// Why the pool gets every corner: what's remembered about a slab stays true of its points.

part of pool

// A slab's points. There are none beyond the array's end.
spec fn stretch(points: [Point], index: Int) -> [Point] {
  require index >= 0

  points[min(index * slab_size, points.size)..min((index + 1) * slab_size, points.size)]
}

// The list that a slab's numbers are positions on, if there is one.
spec fn Slab.numbering(self) -> Shortlist? {
  if @listing is :listed | :spent { @list } else { none }
}

spec fn numbering_at(slabs: [Slab], index: Int) -> Shortlist? {
  if 0 <= index < slabs.size { slabs[index].numbering() } else { none }
}

// The point for each number.
spec fn numbered(numbering: Shortlist?, points: [Point]) -> [Point] {
  if numbering is some(list) { list.points() } else { points }
}

// Whether a number stands for a point that's still there, and isn't a hole.
spec fn is_number(number: Int, numbering: Shortlist?, points: [Point], center: Point) -> Bool {
  0 <= number < slab_size
    and if numbering is some(list) {
      list.has(number)
    } else {
      number < points.size and points[number] != center
    }
}

spec fn are_survivors(
  numbers: [i32],
  numbering: Shortlist?,
  points: [Point],
  center: Point,
) -> Bool {
  (every number in numbers { is_number(number, numbering, points, center) })
    and covers(picked(numbered(numbering, points), numbers, center), points)
}

spec fn Slab.describes(self, points: [Point], center: Point) -> Bool {
  opaque

  (@listing is :due | :unlistable or @list.is_of(points, center))
    and (@listing is not :listed or @list.holds(points, center))
    and (@count == 0
      or (@listing is :listed | :unlistable
        and are_survivors(@survivors[..@count], @numbering(), points, center)))
}

spec fn describe(slabs: [Slab], points: [Point], center: Point) -> Bool {
  every index in 0..slabs.size { slabs[index].describes(stretch(points, index), center) }
}

// Whether a survivor is a copy of the point that its origin stands for, in a slab at `start`.
spec fn is_copy(
  item: Survivor,
  numbering: Shortlist?,
  points: [Point],
  start: Int,
  center: Point,
) -> Bool {
  is_number(item.origin() - start, numbering, points, center)
    and numbered(numbering, points)[item.origin() - start] == item.point()
}

spec fn with_center(items: [Survivor], center: Point) -> [Point] {
  opaque

  claim result.size == items.size + 1 and result[items.size] == center
  claim every at in 0..items.size { result[at] == items[at].point() }

  points_of(items) + [center]
}

// Whether the items are copies from one slab, and cover it with the center.
spec fn stand_for(
  items: [Survivor],
  numbering: Shortlist?,
  points: [Point],
  start: Int,
  center: Point,
) -> Bool {
  (every item in items { is_copy(item, numbering, points, start, center) })
    and covers(with_center(items, center), points)
}

// Whether an item is a copy of a point that's somewhere in the array.
spec fn is_pooled(item: Survivor, slabs: [Slab], points: [Point], center: Point) -> Bool {
  index = Int(item.origin()) / slab_size
  is_copy(item, numbering_at(slabs, index), stretch(points, index), index * slab_size, center)
}

// Whether the items stand for the slabs before `end`.
spec fn is_filled(
  items: [Survivor],
  slabs: [Slab],
  points: [Point],
  center: Point,
  end: Int,
) -> Bool {
  opaque

  0 <= end <= points.size
    and (every item in items {
      item.origin() / slab_size * slab_size < end and is_pooled(item, slabs, points, center)
    })
    and covers(with_center(items, center), points[..end])
}

proof fn fills_one_more(
  earlier: [Survivor],
  added: [Survivor],
  slabs: [Slab],
  before: [Slab],
  points: [Point],
  center: Point,
  index: Int,
) {
  spec start = index * slab_size
  spec end = min(start + slab_size, points.size)

  require 0 <= start < points.size, is_filled(earlier, before, points, center, start)
  require slabs.size == before.size,
    every other in 0..slabs.size { other == index or slabs[other] == before[other] }
  require stand_for(added, numbering_at(slabs, index), stretch(points, index), start, center)

  claim is_filled(earlier + added, slabs, points, center, end)

  outer = with_center(earlier + added, center)
  cover.covers_more(outer, with_center(earlier, center), points[..start])
  cover.covers_more(outer, with_center(added, center), stretch(points, index))
}

proof fn numbers_survive(
  numbers: [i32],
  items: [Survivor],
  numbering: Shortlist?,
  points: [Point],
  start: Int,
  center: Point,
) {
  require stand_for(items, numbering, points, start, center),
    items.size == numbers.size,
    start % slab_size == 0,
    start >= 0
  require every k, item in items { numbers[k] == item.origin() % slab_size }
  claim are_survivors(numbers, numbering, points, center)
}

proof fn covers_one_more(
  items: [Survivor],
  earlier: [Survivor],
  survivors: [i32],
  points: [Point],
  at: Int,
  size: Int,
  center: Point,
) {
  require 0 <= at, 0 <= size, at + size <= points.size, cover.are_places(survivors, size)
  require earlier.size <= items.size, every k in 0..earlier.size { items[k] == earlier[k] }
  require covers(with_center(earlier, center), points[..at])
  require covers(picked(points[at..], survivors, center), points[at..][..size])
  require every place in survivors {
    points[at + place] == center
      or any found in 0..items.size { items[found].point() == points[at + place] }
  }

  claim covers(with_center(items, center), points[..at + size])
}
