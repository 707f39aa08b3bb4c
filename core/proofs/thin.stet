// Why thinning keeps every corner, and why its 16-bit offsets are exact.

part of thin

// The points that a bench's offsets stand for.
spec data Source { points: List<Point>, anchor: Point }

spec fn source_of(points: [Point], anchor: Point, center: Point) -> Source {
  opaque

  claim result.anchor == anchor and result.points.size == points.size
  claim every at, point in points {
    result.points[at] == if point == center { anchor } else { point }
  }

  Source { points: points.map(point => if point == center { anchor } else { point }), anchor }
}

spec fn is_offset(offset: Packed, point: Point, anchor: Point) -> Bool {
  is_short(offset)
    and x_of(offset) == Int(point.x) - anchor.x
    and y_of(offset) == Int(point.y) - anchor.y
}

spec fn Source.has_at(self, place: Int, offset: Packed) -> Bool {
  0 <= place < @points.size and is_offset(offset, @points[place], @anchor)
}

spec fn Source.has_all(self, places: [i32], offsets: [Packed]) -> Bool {
  places.size == offsets.size
    and are_places(places, @points.size)
    and every k, place in places { @has_at(place, offsets[k]) }
}

// Whether some of the places, with the anchor, cover them all. The first always stays, and so does
// the last, unless it's at the anchor.
spec fn Source.thins_to(self, before: [i32], after: [i32]) -> Bool {
  covers(picked(@points, after, @anchor), picked(@points, before, @anchor))
    and (every place in after { before.has(place) })
    and (before.size == 0 or (after.size > 0 and after[0] == before[0]))
    and (before.size == 0
      or @points.get(before[before.size - 1]) == @anchor
      or (after.size > 0 and after[after.size - 1] == before[before.size - 1]))
}

spec fn Bench.live_offsets(self) -> [Packed] { @offsets[@start..@start + @size] }

// Whether the source's first points are on the bench, ready for the first pass.
spec fn Bench.lays_out(self, source: Source, count: Int) -> Bool {
  count <= max_stretch and every place in 0..count {
    @places[first_start + place] == place and source.has_at(place, @offsets[first_start + place])
  }
}

// An offset that has wrapped can't pass the test for a short one.
proof fn is_exact_in_reach(point: Point, anchor: Point, center: Point, x: i32, y: i32) {
  require packed.can_anchor(anchor), u32.wrap((x +% reach) | (y +% reach)) < 2 * reach
  require if (point.x ^ center.x) | (point.y ^ center.y) == 0 {
    x == 0 and y == 0
  } else {
    x == point.x -% anchor.x and y == point.y -% anchor.y
  }

  claim is_offset(packed.pack(x, y), if point == center { anchor } else { point }, anchor)

  prove -reach <= x < reach and -reach <= y < reach
}

proof fn cross_is_small(a: Packed, b: Packed) {
  require is_short(a), is_short(b)
  claim -(1 << 29) <= exact_cross(a, b) <= 1 << 29
}

proof fn within_either_way(point: Point, a: Point, b: Point, c: Point) {
  require (turn(a, b, point) > 0 and turn(b, c, point) > 0 and turn(c, a, point) > 0)
    or (turn(a, b, point) < 0 and turn(b, c, point) < 0 and turn(c, a, point) < 0)
  claim is_within(point, [a, b, c]) and point != b

  if turn(a, b, point) > 0 {
    cover.within_triangle(point, a, b, c, [a, b, c])
  } else {
    cover.within_triangle(point, a, c, b, [a, b, c])
  }
}

// The position of one of a byte's set bits, as the table has it.
spec fn set_bit(bits: u8, k: Int) -> Int {
  require 0 <= k < 8
  claim 0 <= result < 8

  set_bits[bits][k] & 7
}

proof fn table_is_right(bits: u8) {
  spec count = bits.count_ones()
  claim count <= 8
  claim every later in 0..count {
    every earlier in 0..later { set_bit(bits, earlier) < set_bit(bits, later) }
  }

  claim every bit in 0..8 {
    has_bit(bits, bit) == any k in 0..count { set_bit(bits, k) == bit }
  }

  prove every k in 1..8 { k >= count or set_bit(bits, k - 1) < set_bit(bits, k) } by { cases bits }
  prove every k in 0..8 { k >= count or has_bit(bits, set_bit(bits, k)) } by { cases bits }
  prove every bit in 0..8 {
    if has_bit(bits, bit) {
      bits_below(bits, bit) < count and set_bit(bits, bits_below(bits, bit)) == bit
    }
  } by {
    cases bits
  }
}

spec fn bits_below(bits: u8, bit: Int) -> Int {
  require 0 <= bit < 8

  (bits & u8((1 << bit) - 1)).count_ones()
}

// The lanes that have a bit, as indexes in a list whose row starts at `at`.
spec fn set_lanes(keep: u16, at: Int) -> [Int] {
  opaque

  claim result.size <= lanes
  claim every index in result { at <= index < at + lanes }

  (low, high) = (u8.wrap(keep), u8.wrap(keep >> 8))
  proof table_is_right(low)
  proof table_is_right(high)
  range_list(0, low.count_ones()).map(k => at + set_bit(low, k))
    + range_list(0, high.count_ones()).map(k => at + 8 + set_bit(high, k))
}

// Whether these are rising indexes below a limit.
spec fn is_choice(chosen: [Int], limit: Int) -> Bool {
  (every index in chosen { 0 <= index < limit }) and every later in 0..chosen.size {
    every earlier in 0..later { chosen[earlier] < chosen[later] }
  }
}

proof fn choice_is_short(chosen: [Int], limit: Int) {
  require is_choice(chosen, limit), limit >= 0
  claim chosen.size <= limit

  prove every k in 0..chosen.size { k <= chosen[k] }
}

proof fn set_lanes_are_right(keep: u16, at: Int) {
  require at >= 0
  claim is_choice(set_lanes(keep, at), at + lanes)
  claim every lane in 0..lanes { set_lanes(keep, at).has(at + lane) == has_bit(keep, lane) }
  claim set_lanes(keep, at).size == set_lanes(keep, 0).size
  claim every k, lane in set_lanes(keep, 0) { set_lanes(keep, at)[k] == at + lane }

  (low, high) = (u8.wrap(keep), u8.wrap(keep >> 8))
  table_is_right(low)
  table_is_right(high)
  unfold set_lanes(keep, at)
  unfold set_lanes(keep, 0)
  prove every lane in 0..8 { has_bit(keep, lane) == has_bit(low, lane) }
  prove every lane in 8..lanes { has_bit(keep, lane) == has_bit(high, lane - 8) }
  prove every k in 0..low.count_ones() { set_lanes(keep, at)[k] == at + set_bit(low, k) }
  prove every k in 0..high.count_ones() {
    set_lanes(keep, at)[low.count_ones() + k] == at + 8 + set_bit(high, k)
  }
}

// One more row is added to a choice among `size` items.
proof fn choose_more(chosen: [Int], keep: u16, at: Int, size: Int) {
  spec more = chosen + set_lanes(keep, at)

  require 0 <= at <= size, is_choice(chosen, at)
  require every lane in 0..lanes { at + lane < size or not has_bit(keep, lane) }

  claim is_choice(more, min(at + lanes, size))
  claim every index in 0..at { more.has(index) == chosen.has(index) }
  claim every index in at..at + lanes { more.has(index) == has_bit(keep, index - at) }
  claim more.size == chosen.size + set_lanes(keep, 0).size
  claim every k in chosen.size..more.size { more[k] == at + set_lanes(keep, 0)[k - chosen.size] }

  set_lanes_are_right(keep, at)
}

// `uncovered`'s rule, in exact arithmetic.
spec fn is_covered(before: Packed, point: Packed, after: Packed) -> Bool {
  (from_before, to_after) = (exact_cross(before, point), exact_cross(point, after))
  slack = exact_cross(before, after) - from_before - to_after
  point == 0
    or (to_after > 0 and from_before >= 0 and slack >= 0)
    or (to_after < 0 and from_before <= 0 and slack <= 0)
}

spec fn padded(offsets: [Packed], at: Int) -> Packed { offsets.get(at) else 0 }

spec fn stays(offsets: [Packed], at: Int) -> Bool {
  at == 0 or not is_covered(padded(offsets, at - 1), padded(offsets, at), padded(offsets, at + 1))
}

// A covered point can't be farther out than the one before it, unless the one after is farther.
proof fn covered_is_not_first(
  half: HalfPlane,
  anchor: Point,
  points: [Point; 3],
  offsets: [Packed; 3],
) {
  require every k in 0..3 { is_offset(offsets[k], points[k], anchor) }

  spec top = half.excess(points[1])

  require half.excess(anchor) < top, half.excess(points[0]) < top, half.excess(points[2]) <= top

  claim not is_covered(offsets[0], offsets[1], offsets[2])

  (before, point, after) = (points[0], points[1], points[2])
  (from_before, to_after) =
    (exact_cross(offsets[0], offsets[1]), exact_cross(offsets[1], offsets[2]))
  slack = exact_cross(offsets[0], offsets[2]) - from_before - to_after
  prove offsets[1] != 0
  prove to_after * (top - half.excess(before))
        + from_before * (top - half.excess(after))
        + slack * (top - half.excess(anchor))
      == 0 by {
    unfold half.excess(point)
    unfold half.excess(after)
  }
}

// Neighbors can go in the same pass, so this looks at the first point that's farthest out.
proof fn farthest_stays(half: HalfPlane, source: Source, places: [i32], offsets: [Packed]) {
  spec points = picked(source.points, places, source.anchor)
  spec top = half.first_farthest(points)

  require source.has_all(places, offsets), half.excess(source.anchor) < half.excess(points[top])

  claim top < places.size and stays(offsets, top)

  if top > 0 {
    covered_is_not_first(
      half,
      source.anchor,
      [points[top - 1], points[top], points[top + 1]],
      [offsets[top - 1], offsets[top], padded(offsets, top + 1)],
    )
  }
}

proof fn pass_thins(
  source: Source,
  places: [i32],
  offsets: [Packed],
  chosen: [Int],
  kept_places: [i32],
  kept_offsets: [Packed],
) {
  require source.has_all(places, offsets), is_choice(chosen, places.size)
  require every index in 0..places.size { chosen.has(index) == stays(offsets, index) }
  require kept_places.size == chosen.size, kept_offsets.size == chosen.size
  require every k, index in chosen {
    kept_places[k] == places[index] and kept_offsets[k] == offsets[index]
  }

  claim chosen.size <= places.size
  claim source.has_all(kept_places, kept_offsets)
  claim source.thins_to(places, kept_places)

  choice_is_short(chosen, places.size)
  (all, kept) = (
    picked(source.points, places, source.anchor),
    picked(source.points, kept_places, source.anchor),
  )
  prove every k, index in chosen { kept[k] == all[index] }
  prove every half: HalfPlane {
    if half.holds(kept) { half.holds(all) }
  } by {
    top = half.first_farthest(all)
    if half.excess(all[top]) > 0 { farthest_stays(half, source, places, offsets) }
  }

  prove covers(kept, all)
  if places.size > 0 {
    last = places.size - 1
    prove chosen.has(0)
    if source.points[places[last]] != source.anchor { prove stays(offsets, last) }
  }
}

proof fn thins_to_itself(source: Source, places: [i32]) { claim source.thins_to(places, places) }

// The stretch's ends stay, so with the center they cover the anchor, and whatever it covers.
proof fn center_stands_in(
  points: [Point],
  size: Int,
  anchor: Point,
  center: Point,
  all: [i32],
  kept: [i32],
) {
  require 0 < size <= points.size, all.size == size, every place in 0..size { all[place] == place }

  spec source = source_of(points[..size], anchor, center)
  spec ends = [points[0], points[size - 1], center]

  require is_within(anchor, ends),
    anchor != points[size - 1] or anchor == points[0] or anchor == center
  require are_places(kept, size), source.thins_to(all, kept)

  claim covers(picked(points, kept, center), points[..size])

  outer = picked(points, kept, center)
  (thinned, whole) = (picked(source.points, kept, anchor), picked(source.points, all, anchor))
  cover.within_through(anchor, ends, outer)
  cover.covers_through(outer, thinned, whole)
}

// A stretch's survivors join those that were kept before it.
proof fn gathered(
  original: [Point],
  before: [Point],
  after: [Point],
  kept: Int,
  at: Int,
  size: Int,
  places: [i32],
  center: Point,
) {
  require 0 <= kept <= at,
    0 <= size,
    at + size <= before.size,
    original.size == before.size,
    after.size == before.size
  require before[at..] == original[at..], after[..kept] == before[..kept]
  require are_places(places, size), kept + places.size <= at + size
  require every k, place in places { after[kept + k] == before[at + place] }
  require covers(before[..kept] + [center], original[..at])
  require covers(picked(before[at..], places, center), before[at..][..size])
  claim covers(after[..kept + places.size] + [center], original[..at + size])

  outer = after[..kept + places.size] + [center]
  cover.covers_itself(outer)
}
