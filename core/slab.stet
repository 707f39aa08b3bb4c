// A slab is a stretch of the array that's thinned by itself, and whose survivors are remembered
// from one layer to the next. So a slab that has lost no point isn't thinned again, and one that
// has lost some only needs its shortlist thinned.

part proofs/slab

import ./point { Point, points_of, rank }
import ./slot { Slot, Survivor }
import ./thin { Bench, Shortlist }
import ./proofs/cover { covers, picked }

pub const slab_size = thin.max_stretch

const max_remembered = 48

// What's known about a slab of the array. A number stands for one of its points, and is a position
// on its list if it has one, or else in the slab.
pub type Slab {
  listing: Listing = :due,
  list: Shortlist = Shortlist.new(),

  // The survivors' numbers. If there are none, the slab is thinned again.
  count: Remembered = 0,
  survivors: [i32; max_remembered] = [0; max_remembered],
}

type Remembered = u16 where it <= max_remembered

// A list that's spent has lost a post, but its numbers are in use until it's made again.
type Listing = due | listed | spent | unlistable

// Thins every slab around one center.
pub data Thinner {
  // A hole is a point at the center, and never enters the pool.
  center: Point,
  bench: Bench = Bench.new(),
}

pub inline fn Slab.new() -> Slab {
  claim result.is_fresh()

  Slab {}
}

pub fn forget_all(edit slabs: [Slab]) {
  claim every slab in slabs { slab.is_fresh() }

  for edit slab in slabs { (slab.listing, slab.count) = (:due, 0) }
}

// Whether the next layer has to look at all of the slab's points, and so needs to see its holes.
pub inline fn Slab.reads_all(self) -> Bool { @count == 0 and @listing is not :listed }

// Gets ready for `fill_from_slab`.
pub inline fn Slab.prefetch_list(self) {
  if @count == 0 { @list.prefetch_offsets() }
}

// Gets ready for `take_out`.
pub inline fn Slab.prefetch_point(self, number: Size) { @list.prefetch(number) }

// Copies a slab's survivors to the pool and counts them, or returns none if they don't fit.
pub inline fn Thinner.fill_from_slab(
  edit self,
  edit pool: [Survivor],
  edit slab: Slab,
  points: [Point],
  start: Size,
  holed: ProofOnly<List<Point>>,
) -> Size? {
  proved require points.size <= slab_size
    and start % slab_size == 0
    and start + points.size <= u32.max_value()
  proved require shows(points, holed, @center) and (not slab.reads_all() or points == holed)
  proved require slab.describes(holed, @center)
  claim slab.describes(holed, @center)
  claim if result is some(size) {
    size <= pool.size and stand_for(pool[..size], slab.numbering(), holed, start, @center)
  }

  if slab.count > 0 {
    return slab.copy_out(
      edit pool,
      slab.survivors[..slab.count],
      points,
      start,
      holed,
      proof_only(@center),
    )
  }

  if slab.listing is :due | :spent {
    is_listed = points.size == slab_size and @bench.make_list(points, @center, edit slab.list)
    slab.listing = if is_listed { :listed } else { :unlistable }
  }

  size = try if slab.listing is :listed {
    @bench.thin_listed(slab.list)
    proof thin.survivors_cover(slab.list, holed, @center, @bench.survivors())
    slab.copy_out(edit pool, @bench.survivors(), points, start, holed, proof_only(@center))
  } else {
    @fill_by_thinning(edit pool, points, start)
  }

  if size <= max_remembered {
    slab.remember(pool[..size], holed, proof_only(start), proof_only(@center))
  }

  size
}

inline fn Slab.remember(
  edit self,
  survivors: [Survivor],
  points: ProofOnly<List<Point>>,
  start: ProofOnly<Size>,
  center: ProofOnly<Point>,
) {
  require survivors.size <= max_remembered
  proved require @describes(points, center) and @listing is :listed | :unlistable
  proved require start % slab_size == 0
    and stand_for(survivors, @numbering(), points, start, center)
  claim @describes(points, center) and @numbering() == (old self).numbering()

  @count = u16(survivors.size)
  for k, survivor in survivors { @survivors[k] = i32(survivor.origin() % slab_size) }

  proof numbers_survive(@survivors[..@count], survivors, @numbering(), points, start, center)
}

inline fn Slab.copy_out(
  self,
  edit pool: [Survivor],
  numbers: [i32],
  points: [Point],
  start: Size,
  holed: ProofOnly<List<Point>>,
  center: ProofOnly<Point>,
) -> Size? {
  proved require @listing is :listed | :unlistable
    and are_survivors(numbers, @numbering(), holed, center)
  proved require @listing is :unlistable or @list.is_of(holed, center)
  proved require shows(points, holed, center)
  proved require points.size <= slab_size and start % slab_size == 0 and start <= u32.max_value()
  claim if result is some(size) {
    size <= pool.size and stand_for(pool[..size], @numbering(), holed, start, center)
  }

  if numbers.size > pool.size { return none }
  for k, number in numbers {
    invariant every done in 0..k {
      pool[done].origin() == start + numbers[done]
        and numbered(@numbering(), holed).get(numbers[done]) == pool[done].point()
    }

    point = if @listing is :listed { @list.point(number) } else { points[number] }
    pool[k] = Slot.survivor(point, u32(start + number))
  }

  numbers.size
}

// Like `fill_from_slab`, but it thins all of the points, and remembers nothing.
pub fn Thinner.fill_by_thinning(
  edit self,
  edit pool: [Survivor],
  points: [Point],
  start: Size,
) -> Size? {
  require points.size <= slab_size, start + points.size <= u32.max_value()
  claim if result is some(size) {
    size <= pool.size and stand_for(pool[..size], none, points, start, @center)
  }

  var size: Size = 0, at: Size = 0
  while at < points.size {
    invariant every k in 0..size { is_copy(pool[k], none, points, start, @center) }

    spec earlier = pool[..size]
    thinned = @bench.thin_some(points[at..], @center)
    survivors = @bench.survivors()
    if size + survivors.size > pool.size { return none }
    for place in survivors {
      // Thinning can leave a hole, which mustn't be taken for a corner.
      point = points[at + place]
      pool[size] = Slot.survivor(point, u32(start + at + place))
      size += Int(rank(point) != rank(@center))
    }

    proof covers_one_more(pool[..size], earlier, survivors, points, at, thinned, @center)
    at += thinned
  }

  size
}

// Forgets a point, and returns its place in the slab.
pub inline fn Slab.take_out(edit self, number: Size) -> Size {
  proved require @listing is :due | :unlistable or number < thin.max_listed
  claim result == place_in(number, (old self).numbering()) and self == (old self).without(number)

  @count = 0
  if @listing is :due | :unlistable { return number }
  (place, holds) = @list.take_out(number)
  if not holds { @listing = :spent }
  place
}
