// Peels layers off points that are roughly in order, without spoiling that order.
//
// For each layer, the points that survive thinning are copied to a pool, and the hull is found
// there. Its corners wait in the pool, and leave holes in the array, which are only closed when the
// pool is full. Until then nothing moves. So a slab of the array that has lost no point isn't
// thinned again, and one that has lost some only needs its shortlist thinned.

part proofs/slabs, proofs/holes, proofs/pool

import masks
import cpu/simd512
import ./circle
import ./cover { covers, is_within, picked }
import ./finish
import ./layers { starts_with_layers }
import ./partition
import ./point { Located, Point, Tagged, points_of, rank }
import ./polygon
import ./reorder
import ./thin { Bench, Shortlist }

const slab_size = thin.max_stretch
const max_remembered = 48
const prefetch_distance = 512
const corners_ahead = 24

// What's known about a slab of the array. A number stands for one of its points, and is a position
// on its list if it has one, or else in the slab.
type Slab {
  listing: Listing = :due,
  list: Shortlist = Shortlist.new(),

  // The survivors' numbers. If there are none, the slab is thinned again.
  count: Remembered = 0,
  survivors: [i32; max_remembered] = [0; max_remembered],
}

type Remembered = u16 where it <= max_remembered

// A list that's spent has lost a post, but its numbers are in use until it's made again.
type Listing = due | listed | spent | unlistable

type Peeler {
  // A hole is a point at the center, and never enters the pool.
  center: Point,
  bench: Bench = Bench.new(),

  // The pool starts with this many corners, each of which has left a hole.
  waiting: Size = 0,
}

// Moves layers to the front, at most one for each of `sizes`, says there how many points each has,
// and counts them. It stops short of a layer that's too large for the pool, or that doesn't enclose
// the center.
pub fn peel(edit points: [Point], center: Point, edit sizes: [Int]) -> Size {
  claim is_permutation(points, old points)
  claim result <= sizes.size
  claim starts_with_layers(points, sizes[..result])

  // The room is on the stack, and clearing more than is needed would take a while. The largest is
  // just under the 4 MB that README.md promises, and most of it goes to the slabs.
  if points.size <= 16_384 {
    peel_in<16_384, 8>(edit points, center, edit sizes)
  } else if points.size <= 131_072 {
    peel_in<98_304, 64>(edit points, center, edit sizes)
  } else {
    peel_in<72_000, 992>(edit points, center, edit sizes)
  }
}

fn peel_in<pool_size, slab_count>(edit points: [Point], center: Point, edit sizes: [Int]) -> Size {
  claim is_permutation(points, old points)
  claim result <= sizes.size
  claim starts_with_layers(points, sizes[..result])

  var pool = [Tagged { x: 0, y: 0, tag: 0 }; pool_size], slabs = [Slab {}; slab_count]
  peel_through(edit pool, edit slabs, edit points, center, edit sizes)
}

// Nothing is remembered about the slabs that there's no room for.
fn peel_through(
  edit pool: [Tagged],
  edit slabs: [Slab],
  edit points: [Point],
  center: Point,
  edit sizes: [Int],
) -> Size {
  proved require every slab in slabs { slab.is_fresh() }
  claim is_permutation(points, old points)
  claim result <= sizes.size
  claim starts_with_layers(points, sizes[..result])

  if points.size > u32.max_value() or pool.is_empty() { return 0 }

  var peeler = Peeler { center }
  if not seems_in_order(points, center, edit peeler.bench) {
    arrange(edit points, center, edit pool)
  }

  // The array as it was when it last had no holes.
  spec var whole = points
  var start: Size = 0, done: Size = 0, last_pooled: Size = 0
  while done < sizes.size {
    decreases 2 * (sizes.size - done) + Int(peeler.waiting > 0)
    invariant is_permutation(whole, old points)
      and whole.size == points.size
      and whole[..start] == points[..start]
    invariant has_holes(points[start..], points_of(pool[..peeler.waiting]), whole[start..], center)
    invariant describe(slabs, points[start..], center)
    invariant has_peeled(points, start, pool[..peeler.waiting], sizes[..done])

    spec (before, found) = (points, sizes[..done])
    spec waiting = pool[..peeler.waiting]
    has_room = peeler.waiting + last_pooled + last_pooled / 16 <= pool.size
    pooled = if has_room or peeler.waiting == 0 {
      peeler.fill(edit pool[peeler.waiting..], edit slabs, points[start..])
    } else {
      none
    }

    prove pool[..peeler.waiting] == waiting
    size = pooled else {
      if peeler.waiting == 0 { break }
      closed =
        peeler.close_holes(edit slabs, edit points[start..], pool, proof_only(whole[start..]))
      proof closing_keeps_layers(points, before, start, waiting, found)
      spec whole = points
      start += closed
      proof starts_afresh(slabs, points[start..], pool[..0], center)
      continue
    }

    corners = peeler.take_layer(
      edit pool[peeler.waiting..peeler.waiting + size],
      edit slabs,
      edit points[start..],
      proof_only(points_of(waiting)),
      proof_only(whole[start..]),
    )
    prove pool[..peeler.waiting] == waiting
    if corners == 0 { break }

    prove points_of(pool[..peeler.waiting + corners])
      == points_of(waiting) + points_of(pool[peeler.waiting..peeler.waiting + size])[..corners]
    proof adds_a_layer(
      points,
      before,
      start,
      waiting,
      pool[..peeler.waiting + corners],
      points_of(pool[peeler.waiting..peeler.waiting + size])[..corners],
      found,
    )
    peeler.waiting += corners
    sizes[done] = corners
    (done, last_pooled) = (done + 1, size)
  }

  spec (before, waiting) = (points, pool[..peeler.waiting])
  _ = peeler.close_holes(edit slabs, edit points[start..], pool, proof_only(whole[start..]))
  proof closing_keeps_layers(points, before, start, waiting, sizes[..done])
  proof reorder.in_part(points, whole, start, points.size)
  done
}

// Arranges each poolful by itself.
fn arrange(edit points: [Point], center: Point, edit pool: [Tagged]) {
  require not pool.is_empty(), points.size <= u32.max_value()
  claim is_permutation(points, old points)

  for at in 0..points.size by pool.size {
    end = min(at + pool.size, points.size)
    circle.arrange(edit points[at..end], center, edit pool)
  }
}

// Moves the hull of what was pooled to its front, takes those corners out of the array, and counts
// them. It takes none if they don't enclose the center.
fn Peeler.take_layer(
  self,
  edit pooled: [Tagged],
  edit slabs: [Slab],
  edit points: [Point],
  waiting: ProofOnly<List<Point>>,
  whole: ProofOnly<List<Point>>,
) -> Size {
  proved require describe(slabs, points, @center)
    and is_filled(pooled, slabs, points, @center, points.size)
  proved require has_holes(points, waiting, whole, @center)
  claim result <= pooled.size and describe(slabs, points, @center)
  claim has_holes(points, waiting + points_of(pooled)[..result], whole, @center)
  claim if result == 0 {
    points == old points
  } else {
    is_peeled(points_of(pooled)[..result], points, old points)
  }

  corners = pooled[..partition.hull(edit pooled)]
  prove points_of(corners) == points_of(pooled)[..corners.size]
  if not finish.encloses(corners, @center) { return 0 }

  @take_out(edit slabs, edit points, corners, waiting, whole)
  proof layer_is_right(pooled, old pooled, corners.size, old slabs, points, old points, @center)
  corners.size
}

// Whether most of a few slabs have few survivors. A wobbly outline only thins well from a
// shortlist.
fn seems_in_order(points: [Point], center: Point, edit bench: Bench) -> Bool {
  var list = Shortlist.new(), votes = 0
  for at in 0..points.size by (points.size / 8 + 1).round_up(slab_size) {
    slab = points[at..].first_items(slab_size)
    tried = if slab.size == slab_size and bench.make_list(slab, center, edit list) {
      bench.thin_listed(list)
      slab_size
    } else {
      bench.thin_some(slab, center)
    }

    votes += if bench.survivors().size * 24 <= tried { 1 } else { -1 }
  }

  votes > 0
}

// Copies the survivors of every slab to the pool and counts them, or returns none if they don't
// fit. Each is tagged with its slab's start plus its number.
fn Peeler.fill(edit self, edit pool: [Tagged], edit slabs: [Slab], points: [Point]) -> Size? {
  require points.size <= u32.max_value()
  proved require describe(slabs, points, @center)
  claim describe(slabs, points, @center)
  claim if result is some(size) {
    size <= pool.size and is_filled(pool[..size], slabs, points, @center, points.size)
  }

  var size: Size = 0
  for start in 0..points.size by slab_size {
    invariant size <= pool.size and describe(slabs, points, @center)
    invariant is_filled(pool[..size], slabs, points, @center, min(start, points.size))

    index = start / slab_size
    if slabs.get(index + 1) is some(next) and next.count == 0 { next.list.prefetch_offsets() }

    spec (earlier, before) = (pool[..size], slabs)
    in_slab = points[start..min(start + slab_size, points.size)]
    prove start == index * slab_size and in_slab == stretch(points, index)
    added = if index < slabs.size {
      @fill_from_slab(edit pool[size..], edit slabs[index], in_slab, start)
    } else {
      @fill_by_thinning(edit pool[size..], in_slab, start)
    }

    count = try added
    proof fills_one_more(earlier, pool[size..][..count], slabs, before, points, @center, index)
    size += count
  }

  size
}

inline fn Peeler.fill_from_slab(
  edit self,
  edit pool: [Tagged],
  edit slab: Slab,
  points: [Point],
  start: Size,
) -> Size? {
  proved require points.size <= slab_size
    and start % slab_size == 0
    and start + points.size <= u32.max_value()
  proved require slab.describes(points, @center)
  claim slab.describes(points, @center)
  claim if result is some(size) {
    size <= pool.size and stand_for(pool[..size], slab.numbering(), points, start, @center)
  }

  if slab.count > 0 {
    return slab.copy_out(
      edit pool,
      slab.survivors[..slab.count],
      points,
      start,
      proof_only(@center),
    )
  }

  if slab.listing is :due | :spent {
    is_listed = points.size == slab_size and @bench.make_list(points, @center, edit slab.list)
    slab.listing = if is_listed { :listed } else { :unlistable }
  }

  size = try if slab.listing is :listed {
    @bench.thin_listed(slab.list)
    proof thin.survivors_cover(slab.list, points, @center, @bench.survivors())
    slab.copy_out(edit pool, @bench.survivors(), points, start, proof_only(@center))
  } else {
    @fill_by_thinning(edit pool, points, start)
  }

  if size <= max_remembered {
    slab.remember(pool[..size], proof_only(points), proof_only(start), proof_only(@center))
  }

  size
}

inline fn Slab.remember(
  edit self,
  survivors: [Tagged],
  points: ProofOnly<List<Point>>,
  start: ProofOnly<Size>,
  center: ProofOnly<Point>,
) {
  require survivors.size <= max_remembered
  proved require @describes(points, center) and @listing is :listed | :unlistable
  proved require start % slab_size == 0
    and stand_for(survivors, @numbering(), points, start, center)
  claim @describes(points, center) and @numbering() == (old self).numbering()

  @count = u16(survivors.size)
  for k, survivor in survivors { @survivors[k] = i32(survivor.tag % slab_size) }

  proof numbers_survive(@survivors[..@count], survivors, @numbering(), points, start, center)
}

inline fn Slab.copy_out(
  self,
  edit pool: [Tagged],
  numbers: [i32],
  points: [Point],
  start: Size,
  center: ProofOnly<Point>,
) -> Size? {
  proved require @listing is :listed | :unlistable
    and are_survivors(numbers, @numbering(), points, center)
  proved require @listing is :unlistable or @list.is_of(points, center)
  proved require points.size <= slab_size and start % slab_size == 0 and start <= u32.max_value()
  claim if result is some(size) {
    size <= pool.size and stand_for(pool[..size], @numbering(), points, start, center)
  }

  if numbers.size > pool.size { return none }
  for k, number in numbers {
    invariant every done in 0..k {
      pool[done].tag == start + numbers[done]
        and numbered(@numbering(), points).get(numbers[done]) == pool[done].point()
    }

    point = if @listing is :listed { @list.point(number) } else { points[number] }
    pool[k] = Tagged { x: point.x, y: point.y, tag: u32(start + number) }
  }

  numbers.size
}

fn Peeler.fill_by_thinning(edit self, edit pool: [Tagged], points: [Point], start: Size) -> Size? {
  require points.size <= slab_size, start + points.size <= u32.max_value()
  claim if result is some(size) {
    size <= pool.size and stand_for(pool[..size], none, points, start, @center)
  }

  var size: Size = 0, at: Size = 0
  while at < points.size {
    invariant every k in 0..size { is_copy(pool[k], none, points, start, @center) }

    spec earlier = pool[..size]
    thinned = @bench.thin_some(points[at..], @center)
    survivors = @bench.survivors()
    if size + survivors.size > pool.size { return none }
    for place in survivors {
      // Thinning can leave a hole, which mustn't be taken for a corner.
      point = points[at + place]
      pool[size] = Tagged { x: point.x, y: point.y, tag: u32(start + at + place) }
      size += Int(rank(point) != rank(@center))
    }

    proof covers_one_more(pool[..size], earlier, survivors, points, at, thinned, @center)
    at += thinned
  }

  size
}

fn Peeler.take_out(
  self,
  edit slabs: [Slab],
  edit points: [Point],
  corners: [Tagged],
  waiting: ProofOnly<List<Point>>,
  whole: ProofOnly<List<Point>>,
) {
  proved require describe(slabs, points, @center) and are_pooled(corners, slabs, points, @center)
  proved require has_holes(points, waiting, whole, @center)
  claim describe(slabs, points, @center)
    and has_holes(points, waiting + points_of(corners), whole, @center)
  claim every at in 0..points.size { points[at] == (old points)[at] or points[at] == @center }

  for k, corner in corners {
    invariant has_holes(points, waiting + points_of(corners)[..k], whole, @center)

    if corners.get(k + corners_ahead) is some(ahead)
        and slabs.get(ahead.tag / slab_size) is some(later) {
      later.list.prefetch(ahead.tag % slab_size)
    }

    spec before = slabs
    proof pooled_is_there(corners[k..], slabs, points, @center)
    (index, number) = (Int(corner.tag) / slab_size, Int(corner.tag) % slab_size)
    at = index * slab_size + if index < slabs.size { slabs[index].take_out(number) } else { number }
    proof takes_one_out(corners[k..], slabs, before, points, @center)

    // A prefetch doesn't wait its turn as a store does.
    points.prefetch(at)
    points[at] = @center
  }
}

// Forgets a point, and returns its place in the slab.
inline fn Slab.take_out(edit self, number: Size) -> Size {
  proved require @listing is :due | :unlistable or number < thin.max_listed
  claim result == place_in(number, (old self).numbering()) and self == (old self).without(number)

  @count = 0
  if @listing is :due | :unlistable { return number }
  (place, holds) = @list.take_out(number)
  if not holds { @listing = :spent }
  place
}

// Puts the corners that are waiting at the front of the array, and counts them.
fn Peeler.close_holes(
  edit self,
  edit slabs: [Slab],
  edit points: [Point],
  pool: [Tagged],
  whole: ProofOnly<List<Point>>,
) -> Size {
  require @waiting <= pool.size
  proved require has_holes(points, points_of(pool[..@waiting]), whole, @center)
  claim result == old @waiting and result <= points.size and @waiting == 0
  claim is_permutation(points, whole) and points[..result] == points_of(pool[..result])
  claim every point in points[result..] { (old points).has(point) }
  claim result == 0 or every slab in slabs { slab.is_fresh() }

  corners = @waiting
  proof holes_are_there(points, points_of(pool[..corners]), whole, @center)
  if corners == 0 { return 0 }

  // Some of the points may really have been at the center.
  gap = shift_others_back(edit points, @center)
  points[corners..gap].fill(@center)
  for at, corner in pool[..corners] { points[at] = corner.point() }
  proof holes_close(points, old points, points_of(pool[..corners]), whole, @center, gap)

  for edit slab in slabs { (slab.listing, slab.count) = (:due, 0) }
  @waiting = 0
  corners
}

// Moves the points that aren't holes to the back, in order, and returns where they start.
simd fn shift_others_back(edit points: [Point], hole: Point) -> Size {
  claim result <= points.size and points[result..] == others(old points, hole)

  simd512.enable()

  var to = points.size, end = points.size
  while end >= 16 {
    invariant is_shifted(points, old points, hole, end, to)

    at = end - 16
    points.prefetch(at - prefetch_distance)
    points.prefetch(at - prefetch_distance + 8)

    kept = masks.bitmask_x16(k => (points[at + k].x != hole.x) | (points[at + k].y != hole.y))
    for half in reverse 0..2 {
      spec before = points
      bits = u8.wrap(kept >> (8 * half))
      shift_eight(edit points, at + 8 * half, to, bits)
      proof shifts_eight(points, before, old points, hole, at + 8 * half, to, bits)
      to -= bits.count_ones()
    }

    end = at
  }

  for at in reverse 0..end {
    invariant is_shifted(points, old points, hole, at, to)

    if points[at] != hole {
      to -= 1
      points[to] = points[at]
    }
  }

  to
}

// Of eight points, copies those that have a bit to just before `to`. This has no branch to
// mispredict, and what's copied too many lands in the gap.
inline fn shift_eight(edit points: [Point], from: Size, to: Size, bits: u8) {
  require from + 8 <= to <= points.size
  claim every k in 0..8 { points[to - 8 + k] == (old points)[from + last_bit(bits, k)] }
  claim every at in 0..points.size { to - 8 <= at < to or points[at] == (old points)[at] }

  proof table_is_right(bits)
  for k in reverse 0..8 {
    points[to - 8 + k] = points[from + set_bits_last[bits][k] % 8]
  }
}

// For each byte, the positions of its set bits, at the end of a list of eight.
const set_bits_last = list_set_bits()

fn list_set_bits() -> [[u8; 8]; 256] {
  var lists = [[u8(0); 8]; 256]
  for bits in 0..256 {
    var to = 8
    for k in reverse 0..8 {
      if (bits >> k) & 1 == 1 {
        to -= 1
        lists[bits][to] = u8(k)
      }
    }
  }

  lists
}
