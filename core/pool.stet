// Peels layers off points that are roughly in order, without spoiling that order.
//
// For each layer, the points that survive thinning are copied to a pool, and the hull is found
// there. Its corners wait in the pool, and leave holes in the array, which are only closed when the
// pool is full. Until then nothing moves. So a slab of the array that has lost no point isn't
// thinned again, and one that has lost some only needs its shortlist thinned.

part proofs/slabs

import masks
import cpu/simd512
import ./circle
import ./cover { covers, is_within, picked }
import ./finish
import ./partition
import ./point { Located, Point, Tagged, points_of, rank }
import ./thin { Bench, Shortlist }

const slab_size = thin.max_stretch
const max_remembered = 48
const prefetch_distance = 512
const corners_ahead = 24

// What's known about a slab of the array. A number stands for one of its points, and is a position
// on its list if it has one, or else in the slab.
type Slab {
  listing: Listing = :due,
  list: Shortlist = Shortlist.new(),

  // The survivors' numbers. If there are none, the slab is thinned again.
  count: Remembered = 0,
  survivors: [i32; max_remembered] = [0; max_remembered],
}

type Remembered = u16 where it <= max_remembered

// A list that's spent has lost a post, but its numbers are in use until it's made again.
type Listing = due | listed | spent | unlistable

type Peeler {
  // A hole is a point at the center, and never enters the pool.
  center: Point,
  bench: Bench = Bench.new(),

  // The pool starts with this many corners, each of which has left a hole.
  waiting: Size = 0,
}

// Moves layers to the front, at most one for each of `sizes`, says there how many points each has,
// and counts them. It stops short of a layer that's too large for the pool, or that doesn't enclose
// the center.
pub fn peel(edit points: [Point], center: Point, edit sizes: [Int]) -> Size {
  // The room is on the stack, and clearing more than is needed would take a while.
  if points.size <= 16_384 {
    peel_in<16_384, 8>(edit points, center, edit sizes)
  } else if points.size <= 131_072 {
    peel_in<98_304, 64>(edit points, center, edit sizes)
  } else {
    peel_in<163_840, 1024>(edit points, center, edit sizes)
  }
}

fn peel_in<pool_size, slab_count>(edit points: [Point], center: Point, edit sizes: [Int]) -> Size {
  var pool = [Tagged { x: 0, y: 0, tag: 0 }; pool_size], slabs = [Slab {}; slab_count]
  peel_through(edit pool, edit slabs, edit points, center, edit sizes)
}

// Nothing is remembered about the slabs that there's no room for.
fn peel_through(
  edit pool: [Tagged],
  edit slabs: [Slab],
  edit points: [Point],
  center: Point,
  edit sizes: [Int],
) -> Size {
  if points.size > u32.max_value() or pool.is_empty() { return 0 }

  var peeler = Peeler { center }
  if not seems_in_order(points, center, edit peeler.bench) {
    // Each poolful is arranged by itself.
    for at in 0..points.size by pool.size {
      circle.arrange(edit points[at..min(at + pool.size, points.size)], center, edit pool)
    }
  }

  var start: Size = 0, done: Size = 0, last_pooled: Size = 0
  while done < sizes.size {
    has_room = peeler.waiting + last_pooled + last_pooled / 16 <= pool.size
    pooled = if has_room or peeler.waiting == 0 {
      peeler.fill(edit pool[peeler.waiting..], edit slabs, points[start..])
    } else {
      none
    }

    size = pooled else {
      if peeler.waiting == 0 { break }
      start += peeler.close_holes(edit slabs, edit points[start..], pool)
      continue
    }

    edit layer = pool[peeler.waiting..peeler.waiting + size]
    corners = layer[..partition.hull(edit layer)]
    if not finish.encloses(corners, center) { break }

    peeler.take_out(edit slabs, edit points[start..], corners)
    sizes[done] = corners.size
    (done, last_pooled) = (done + 1, size)
  }

  _ = peeler.close_holes(edit slabs, edit points[start..], pool)
  done
}

// Whether most of a few slabs have few survivors. A wobbly outline only thins well from a
// shortlist.
fn seems_in_order(points: [Point], center: Point, edit bench: Bench) -> Bool {
  var list = Shortlist.new(), votes = 0
  for at in 0..points.size by (points.size / 8 + 1).round_up(slab_size) {
    slab = points[at..].first_items(slab_size)
    tried = if slab.size == slab_size and bench.make_list(slab, center, edit list) {
      bench.thin_listed(list)
      slab_size
    } else {
      bench.thin_some(slab, center)
    }

    votes += if bench.survivors().size * 24 <= tried { 1 } else { -1 }
  }

  votes > 0
}

// Copies the survivors of every slab to the pool and counts them, or returns none if they don't
// fit. Each is tagged with its slab's start plus its number.
fn Peeler.fill(edit self, edit pool: [Tagged], edit slabs: [Slab], points: [Point]) -> Size? {
  require points.size <= u32.max_value()
  proved require describe(slabs, points, @center)
  claim describe(slabs, points, @center)
  claim if result is some(size) {
    size <= pool.size and is_filled(pool[..size], slabs, points, @center, points.size)
  }

  var size: Size = 0
  proof starts_filled(pool[..0], slabs, points, @center)
  for start in 0..points.size by slab_size {
    invariant size <= pool.size and describe(slabs, points, @center)
    invariant is_filled(pool[..size], slabs, points, @center, min(start, points.size))

    index = start / slab_size
    if slabs.get(index + 1) is some(next) and next.count == 0 { next.list.prefetch_offsets() }

    spec (earlier, before) = (pool[..size], slabs)
    in_slab = points[start..min(start + slab_size, points.size)]
    prove start == index * slab_size and in_slab == stretch(points, index)
    added = if index < slabs.size {
      @fill_from_slab(edit pool[size..], edit slabs[index], in_slab, start)
    } else {
      @fill_by_thinning(edit pool[size..], in_slab, start)
    }

    count = try added
    prove pool[..size + count] == earlier + pool[size..][..count]
    proof fills_one_more(earlier, pool[size..][..count], slabs, before, points, @center, index)
    size += count
  }

  size
}

inline fn Peeler.fill_from_slab(
  edit self,
  edit pool: [Tagged],
  edit slab: Slab,
  points: [Point],
  start: Size,
) -> Size? {
  proved require points.size <= slab_size
    and start % slab_size == 0
    and start + points.size <= u32.max_value()
  proved require slab.describes(points, @center)
  claim slab.describes(points, @center)
  claim if result is some(size) {
    size <= pool.size and stand_for(pool[..size], slab.numbering(), points, start, @center)
  }

  proof unfold slab.describes(points, @center)
  if slab.count > 0 {
    return slab.copy_out(
      edit pool,
      slab.survivors[..slab.count],
      points,
      start,
      proof_only(@center),
    )
  }

  if slab.listing is :due | :spent {
    is_listed = points.size == slab_size and @bench.make_list(points, @center, edit slab.list)
    slab.listing = if is_listed { :listed } else { :unlistable }
  }

  prove slab.describes(points, @center)
  size = try if slab.listing is :listed {
    @bench.thin_listed(slab.list)
    proof thin.survivors_cover(slab.list, points, @center, @bench.survivors())
    slab.copy_out(edit pool, @bench.survivors(), points, start, proof_only(@center))
  } else {
    @fill_by_thinning(edit pool, points, start)
  }

  if size <= max_remembered {
    slab.remember(pool[..size], proof_only(points), proof_only(start), proof_only(@center))
  }

  size
}

inline fn Slab.remember(
  edit self,
  survivors: [Tagged],
  points: ProofOnly<List<Point>>,
  start: ProofOnly<Size>,
  center: ProofOnly<Point>,
) {
  require survivors.size <= max_remembered
  proved require @describes(points, center) and @listing is :listed | :unlistable
  proved require start % slab_size == 0
    and stand_for(survivors, @numbering(), points, start, center)
  claim @describes(points, center) and @numbering() == (old self).numbering()

  proof unfold @describes(points, center)
  @count = u16(survivors.size)
  for k, survivor in survivors {
    invariant every done in 0..k { @survivors[done] == survivors[done].tag % slab_size }

    @survivors[k] = i32(survivor.tag % slab_size)
  }

  proof numbers_survive(@survivors[..@count], survivors, @numbering(), points, start, center)
}

inline fn Slab.copy_out(
  self,
  edit pool: [Tagged],
  numbers: [i32],
  points: [Point],
  start: Size,
  center: ProofOnly<Point>,
) -> Size? {
  proved require @listing is :listed | :unlistable
    and are_survivors(numbers, @numbering(), points, center)
  proved require @listing is :unlistable or @list.is_of(points, center)
  proved require points.size <= slab_size and start % slab_size == 0 and start <= u32.max_value()
  claim if result is some(size) {
    size <= pool.size and stand_for(pool[..size], @numbering(), points, start, center)
  }

  if numbers.size > pool.size { return none }
  for k, number in numbers {
    invariant every done in 0..k {
      pool[done].tag == start + numbers[done]
        and numbered(@numbering(), points).get(numbers[done]) == pool[done].point()
    }

    point = if @listing is :listed { @list.point(number) } else { points[number] }
    pool[k] = Tagged { x: point.x, y: point.y, tag: u32(start + number) }
  }

  proof copies_stand_for(pool[..numbers.size], numbers, @numbering(), points, start, center)
  numbers.size
}

fn Peeler.fill_by_thinning(edit self, edit pool: [Tagged], points: [Point], start: Size) -> Size? {
  require points.size <= slab_size, start + points.size <= u32.max_value()
  claim if result is some(size) {
    size <= pool.size and stand_for(pool[..size], none, points, start, @center)
  }

  var size: Size = 0, at: Size = 0
  while at < points.size {
    invariant at <= points.size and size <= pool.size
    invariant every k in 0..size { is_copy(pool[k], none, points, start, @center) }
    invariant covers(with_center(pool[..size], @center), points[..at])

    spec earlier = pool[..size]
    thinned = @bench.thin_some(points[at..], @center)
    survivors = @bench.survivors()
    if size + survivors.size > pool.size { return none }
    for k, place in survivors {
      invariant earlier.size <= size <= earlier.size + k
      invariant every done in 0..earlier.size { pool[done] == earlier[done] }
      invariant every done in 0..size { is_copy(pool[done], none, points, start, @center) }
      invariant every done in survivors[..k] {
        points[at + done] == @center
          or any found in 0..size { pool[found].point() == points[at + done] }
      }

      // Thinning can leave a hole, which mustn't be taken for a corner.
      point = points[at + place]
      pool[size] = Tagged { x: point.x, y: point.y, tag: u32(start + at + place) }
      prove pool[size].point() == point
      size += Int(rank(point) != rank(@center))
    }

    proof covers_one_more(pool[..size], earlier, survivors, points, at, thinned, @center)
    at += thinned
  }

  prove points[..at] == points
  size
}

fn Peeler.take_out(edit self, edit slabs: [Slab], edit points: [Point], corners: [Tagged]) {
  for k, corner in corners {
    if corners.get(k + corners_ahead) is some(ahead)
        and slabs.get(ahead.tag / slab_size) is some(later) {
      later.list.prefetch(ahead.tag % slab_size)
    }

    var at = Int(corner.tag)
    if edit slabs.get(at / slab_size) is some(slab) {
      slab.count = 0
      if slab.listing is :listed | :spent {
        (place, holds) = slab.list.take_out(at % slab_size)
        at = at - at % slab_size + place
        if not holds { slab.listing = :spent }
      }
    }

    // A prefetch doesn't wait its turn as a store does.
    points.prefetch(at)
    points[at] = @center
  }

  @waiting += corners.size
}

// Puts the corners that are waiting at the front of the array, and counts them.
fn Peeler.close_holes(edit self, edit slabs: [Slab], edit points: [Point], pool: [Tagged]) -> Size {
  corners = @waiting
  if corners == 0 { return 0 }

  // Some of the points may really have been at the center.
  gap = shift_others_back(edit points, @center)
  points[corners..gap].fill(@center)
  for at, corner in pool[..corners] { points[at] = corner.point() }

  for edit slab in slabs { (slab.listing, slab.count) = (:due, 0) }
  @waiting = 0
  corners
}

// Moves the points that aren't holes to the back, in order, and returns where they start.
simd fn shift_others_back(edit points: [Point], hole: Point) -> Size {
  simd512.enable()

  var to = points.size, end = points.size
  while end >= 16 {
    at = end - 16
    points.prefetch(at - prefetch_distance)
    points.prefetch(at - prefetch_distance + 8)

    others = masks.bitmask_x16(k => (points[at + k].x != hole.x) | (points[at + k].y != hole.y))
    for half in reverse 0..2 {
      // This has no branch to mispredict, and what's copied too many lands in the gap.
      bits = u8.wrap(others >> (8 * half))
      for k in reverse 0..8 {
        points[to - 8 + k] = points[at + 8 * half + set_bits_last[bits][k] % 8]
      }

      to -= bits.count_ones()
    }

    end = at
  }

  for at in reverse 0..end {
    if points[at] != hole {
      to -= 1
      points[to] = points[at]
    }
  }

  to
}

// For each byte, the positions of its set bits, at the end of a list of eight.
const set_bits_last = list_set_bits()

fn list_set_bits() -> [[u8; 8]; 256] {
  var lists = [[u8(0); 8]; 256]
  for bits in 0..256 {
    var to = 8
    for k in reverse 0..8 {
      if (bits >> k) & 1 == 1 {
        to -= 1
        lists[bits][to] = u8(k)
      }
    }
  }

  lists
}
