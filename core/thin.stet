// Sets aside the points that their neighbors in the array show to be interior.
//
// Traced artwork comes in order, so about half of its points are inside the triangle that the point
// before, the point after and the artwork's center make. Dropping those gives the rest new
// neighbors, and a few such passes leave little but corners. The test is exact in any order, and
// just drops less where there's none.

part shortlist, proofs/thin, proofs/shortlist

import masks
import cpu/simd512
import ./packed {
  Packed, Row, cross, exact_cross, is_short, lanes, reach, row_at, row_of, x_of, y_of,
}
import ./point { Point, height }
import ./proofs/cover { HalfPlane, are_places, covers, is_within, picked }
import ./proofs/rules { turn }

pub const max_stretch = 2048

// A shorter stretch would cost more than it saves.
const min_stretch = 32

const max_passes = 16
const prefetch_distance = 512

// Each pass writes a row below where it reads.
const first_start = lanes * (max_passes + 1)
const bench_size = first_start + max_stretch + 2 * lanes

type Start = Int where 0 <= it <= first_start
type Stretch = Int where 0 <= it <= max_stretch

// Room to thin one stretch. `places` says where in the stretch each offset came from, and the
// survivors are the `size` of them from `start` on.
pub type Bench {
  offsets: [Packed; bench_size] = [0; bench_size],
  places: [i32; bench_size] = [0; bench_size],
  start: Start = first_start,
  size: Stretch = 0,
}

pub fn Bench.new() -> Bench { Bench {} }

// Moves some points to the front, in order, and counts them. The others are all within the hull of
// those and the center, which needn't be one of the points.
pub fn thin(edit points: [Point], center: Point) -> Size {
  claim is_permutation(points, old points)
  claim result <= points.size
  claim covers(points[..result] + [center], old points)

  var bench = Bench {}, kept: Size = 0, at: Size = 0
  while at < points.size {
    decreases points.size - at

    spec before = points
    size = bench.thin_some(points[at..], center)
    spec places = bench.survivors()
    move_down(edit points[kept..at + size], at - kept, bench.survivors())
    proof gathered(old points, before, points, kept, at, size, places, center)
    (kept, at) = (kept + bench.size, at + size)
  }

  kept
}

// Moves the points at some places, which count from `from`, to the front.
inline fn move_down(edit points: [Point], from: Size, places: [i32]) {
  proved require from <= points.size and are_places(places, points.size - from)
  claim is_permutation(points, old points)
  claim places.size <= points.size
  claim every k, place in places { points[k] == (old points)[from + place] }

  for k, place in places {
    invariant k == 0 or k - 1 <= places[k - 1]
    invariant every later in k..places.size {
      points[from + places[later]] == (old points)[from + places[later]]
    }

    points.swap(k, from + place)
  }
}

// The places, in the last stretch that was thinned, of the points that have to stay.
pub inline fn Bench.survivors(self) -> [i32] { @places[@start..@start + @size] }

// Thins as long a stretch as it can, from the first point on, and returns the stretch's size.
pub fn Bench.thin_some(edit self, points: [Point], center: Point) -> Size {
  require not points.is_empty()
  claim 0 < result <= points.size and result <= max_stretch
  claim are_places(@survivors(), result)
  claim covers(picked(points, @survivors(), center), points[..result])

  var size = min(points.size, max_stretch)
  while size >= min_stretch {
    if not is_near(points[size - 1], points[0]) {
      size /= 2
      continue
    }

    anchor = anchor_for(points[0], points[size - 1], center)
    in_reach = if packed.can_anchor(anchor) { @pack(points[..size], anchor, center) } else { 0 }
    if in_reach == size {
      spec source = source_of(points[..size], anchor, center)
      spec all = @survivors()
      @run_passes(proof_only(source))
      proof center_stands_in(points, size, anchor, center, all, @survivors())
      return size
    }

    // A shorter stretch has another anchor, so this makes sure that there are few tries.
    size = min(in_reach, size - size / 8)
  }

  unthinned = min(points.size, 2 * min_stretch)
  for place in 0..unthinned { @places[place] = i32(place) }
  (@start, @size) = (0, unthinned)
  unthinned
}

// A point that's near a stretch and stands in for the center. It's within the hull of the center
// and the stretch's ends, and those ends are never dropped.
inline fn anchor_for(first: Point, last: Point, center: Point) -> Point {
  claim is_within(result, [first, last, center])
  claim result != last or result == first or result == center

  if is_near(first, center) and is_near(last, center) { return center }

  (x, y) = ((Int(first.x) + last.x) / 2, (Int(first.y) + last.y) / 2)
  (inward_x, inward_y) = (center.x - x, center.y - y)
  distance = max(max(inward_x.abs(), inward_y.abs()), reach)
  anchor = Point {
    x: i32(x + inward_x * (reach / 2) / distance),
    y: i32(y + inward_y * (reach / 2) / distance),
  }

  (a, b, c) =
    (height(first, last, anchor), height(last, center, anchor), height(center, first, anchor))
  is_inside = (a > 0 and b > 0 and c > 0) or (a < 0 and b < 0 and c < 0)
  proof if is_inside { within_either_way(anchor, first, last, center) }
  if is_inside { anchor } else { first }
}

inline fn is_near(point: Point, anchor: Point) -> Bool {
  max((Int(point.x) - anchor.x).abs(), (Int(point.y) - anchor.y).abs()) < reach
}

// Lays out the points' offsets, and counts those before the first that's out of reach. A point
// that's at the center is put at the anchor, where the first pass drops it.
simd fn Bench.pack(edit self, points: [Point], anchor: Point, center: Point) -> Size {
  spec source = source_of(points, anchor, center)
  require lanes <= points.size <= max_stretch
  proved require packed.can_anchor(anchor)
  claim result <= points.size
  claim if result == points.size {
    @start == first_start and @size == points.size and @lays_out(source, points.size)
  }

  simd512.enable()

  for next in 0..points.size by lanes {
    invariant @lays_out(source, min(next, points.size))

    at = min(next, points.size - lanes)
    points.prefetch(at + prefetch_distance)
    points.prefetch(at + prefetch_distance + lanes / 2)

    (xs, ys) = (row_of(k => points[at + k].x), row_of(k => points[at + k].y))
    off_center = row_of(k => (xs[k] ^ center.x) | (ys[k] ^ center.y))
    across = row_of(k => if off_center[k] == 0 { 0 } else { xs[k] -% anchor.x })
    up = row_of(k => if off_center[k] == 0 { 0 } else { ys[k] -% anchor.y })
    far = masks.bitmask_x16(k => u32.wrap((across[k] +% reach) | (up[k] +% reach)) >= 2 * reach)
    if far != 0 { return at + masks.first_set_bit(far) }

    prove every k in 0..lanes { source.has_at(at + k, packed.pack(across[k], up[k])) } by {
      is_exact_in_reach(points[at + k], anchor, center, across[k], up[k])
    }

    for k in 0..lanes {
      @offsets[first_start + at + k] = packed.pack(across[k], up[k])
    }

    for k in 0..lanes { @places[first_start + at + k] = i32(at) + i32(k) }
  }

  (@start, @size) = (first_start, points.size)
  points.size
}

simd fn Bench.run_passes(edit self, source: ProofOnly<Source>) {
  spec before = (old self).survivors()
  proved require source.has_all(@survivors(), @live_offsets())
  claim source.has_all(@survivors(), @live_offsets())
  claim source.thins_to(before, @survivors())

  simd512.enable()

  proof thins_to_itself(source, before)
  while @start > lanes {
    invariant source.thins_to(before, @survivors())

    size = @size
    (@start, @size) = (@start - lanes, @pass(@start, size, source))
    if (size - @size) * 32 <= size + 32 { break }
  }
}

inline fn Bench.pass(edit self, start: Size, size: Size, source: ProofOnly<Source>) -> Size {
  spec all_places = (old @places)[start..start + size]
  spec all_offsets = (old @offsets)[start..start + size]
  spec base = start - lanes
  require lanes < start <= first_start, size <= max_stretch
  proved require source.has_all(all_places, all_offsets)
  claim result <= size
  claim source.has_all(@places[base..base + result], @offsets[base..base + result])
  claim source.thins_to(all_places, @places[base..base + result])

  // The anchor is the neighbor beyond each end, which makes no triangle.
  @offsets[start - 1] = 0
  for k in 0..lanes { @offsets[start + size + k] = 0 }

  spec var chosen: [Int] = []
  var to = start - lanes, first_lane: u16 = 1
  for at in start..start + size by lanes {
    invariant to == base + chosen.size and chosen.size <= at - start
    invariant first_lane == u16(at == start)
    invariant every k in at - 1..start + size + lanes {
      @offsets[k] == padded(all_offsets, k - start)
    }

    invariant every k in at..start + size { @places[k] == all_places[k - start] }
    invariant is_choice(chosen, min(at - start, size))
    invariant every k, index in chosen {
      @offsets[base + k] == all_offsets[index] and @places[base + k] == all_places[index]
    }

    invariant every index in 0..min(at - start, size) {
      chosen.has(index) == stays(all_offsets, index)
    }

    offsets = row_at(@offsets, at)
    keep = uncovered(row_at(@offsets, at - 1), offsets, row_at(@offsets, at + 1)) | first_lane
    prove every k in 0..lanes { has_bit(keep, k) == stays(all_offsets, at - start + k) }
    proof choose_more(chosen, keep, at - start, size)
    spec chosen = chosen + set_lanes(keep, at - start)
    to = @store_kept(to, offsets, row_at(@places, at), keep)
    first_lane = 0
  }

  proof pass_thins(source, all_places, all_offsets, chosen, @places[base..to], @offsets[base..to])
  to - (start - lanes)
}

// Stores the lanes that have a bit, and returns where the next would go.
inline fn Bench.store_kept(edit self, from: Size, offsets: Row, places: Row, keep: u16) -> Size {
  proved require from + lanes <= bench_size
  claim result == from + set_lanes(keep, 0).size
  claim every k, lane in set_lanes(keep, 0) {
    @offsets[from + k] == offsets[lane] and @places[from + k] == places[lane]
  }

  claim every k in 0..bench_size {
    if k < from or k >= from + lanes {
      @offsets[k] == (old @offsets)[k] and @places[k] == (old @places)[k]
    }
  }

  (low, high) = (u8.wrap(keep), u8.wrap(keep >> 8))
  middle = from + low.count_ones()
  store_picked(edit @offsets, from, offsets, 0, low)
  store_picked(edit @places, from, places, 0, low)
  store_picked(edit @offsets, middle, offsets, 1, high)
  store_picked(edit @places, middle, places, 1, high)
  middle + high.count_ones()
}

// Has a bit for each point that has to stay. A point goes if it's the anchor, or is in the triangle
// that its neighbors make with the anchor. The side from the later neighbor to the anchor doesn't
// count, so that of two equal points the first stays.
inline fn uncovered(before: Row, points: Row, after: Row) -> u16 {
  proved require every k in 0..lanes {
    is_short(before[k]) and is_short(points[k]) and is_short(after[k])
  }

  claim every k in 0..lanes {
    has_bit(result, k) == not is_covered(before[k], points[k], after[k])
  }

  (from_before, to_after, whole) =
    (cross(before, points), cross(points, after), cross(before, after))

  // Each product is at most 2^29, so this never wraps.
  prove every k in 0..lanes {
    [whole[k], from_before[k], to_after[k]].all(product => -(1 << 29) <= product <= 1 << 29)
  } by {
    cross_is_small(before[k], points[k])
    cross_is_small(points[k], after[k])
    cross_is_small(before[k], after[k])
  }

  slack = row_of(k => whole[k] -% from_before[k] -% to_after[k])
  least = row_of(k => min(from_before[k], slack[k]))
  most = row_of(k => max(from_before[k], slack[k]))
  margin = row_of(k => if to_after[k] < 0 { 0 -% most[k] } else { least[k] })
  masks.bitmask_x16(k => (points[k] != 0) & ((to_after[k] == 0) | (margin[k] < 0)))
}

// For each byte, the positions of its set bits.
const set_bits = list_set_bits()

fn list_set_bits() -> [[u32; 8]; 256] {
  var lists = [[u32(0); 8]; 256]
  for bits in 0..256 {
    var count = 0
    for k in 0..8 {
      if (bits >> k) & 1 == 1 {
        lists[bits][count] = u32(k)
        count += 1
      }
    }
  }

  lists
}

// Stores the lanes of half a row that have a bit, and fills the rest of eight items with junk.
inline fn store_picked(edit items: [i32], to: Size, row: Row, half: Size, bits: u8) {
  require to + 8 <= items.size, half < 2
  claim every k in 0..8 { items[to + k] == row[8 * half + set_bit(bits, k)] }
  claim every k in 0..items.size { to <= k < to + 8 or items[k] == (old items)[k] }

  var from = [i32(0); 8], chosen = [i32(0); 8]
  for k in 0..8 { from[k] = row[8 * half + k] }
  for k in 0..8 { chosen[k] = from[set_bits[bits][k] & 7] }
  for k in 0..8 { items[to + k] = chosen[k] }
}
