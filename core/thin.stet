// Sets aside the points that their neighbors in the array show to be interior.
//
// Traced artwork comes in order, so about half of its points are inside the triangle that the point
// before, the point after and the artwork's center make. Dropping those gives the rest new
// neighbors, and a few such passes leave little but corners. The test is exact in any order, and
// just drops less where there's none.

part shortlist

import masks
import cpu/simd512
import ./packed { Packed, Row, cross, lanes, reach, row_at, row_of, x_of, y_of }
import ./point { Point, height }

pub const max_stretch = 2048

// A shorter stretch would cost more than it saves.
const min_stretch = 32

const max_passes = 16
const prefetch_distance = 512

// Each pass writes a row below where it reads.
const first_start = lanes * (max_passes + 1)
const bench_size = first_start + max_stretch + 2 * lanes

type Start = Int where 0 <= it <= first_start
type Stretch = Int where 0 <= it <= max_stretch

// Room to thin one stretch. `places` says where in the stretch each offset came from, and the
// survivors are the `size` of them from `start` on.
pub type Bench {
  offsets: [Packed; bench_size] = [0; bench_size],
  places: [i32; bench_size] = [0; bench_size],
  start: Start = first_start,
  size: Stretch = 0,
}

pub fn Bench.new() -> Bench { Bench {} }

// Moves some points to the front, in order, and counts them. The others are all within the hull of
// those and the center, which needn't be one of the points.
pub fn thin(edit points: [Point], center: Point) -> Size {
  claim is_permutation(points, old points)
  claim result <= points.size

  var bench = Bench {}, kept: Size = 0, at: Size = 0
  while at < points.size {
    size = bench.thin_some(points[at..], center)
    for place in bench.survivors() {
      points.swap(kept, at + place)
      kept += 1
    }

    at += size
  }

  kept
}

// The places, in the last stretch that was thinned, of the points that have to stay.
pub inline fn Bench.survivors(self) -> [i32] { @places[@start..@start + @size] }

// Thins as long a stretch as it can, from the first point on, and returns the stretch's size.
pub fn Bench.thin_some(edit self, points: [Point], center: Point) -> Size {
  require not points.is_empty()

  var size = min(points.size, max_stretch)
  while size >= min_stretch {
    if not is_near(points[size - 1], points[0]) {
      size /= 2
      continue
    }

    anchor = anchor_for(points[0], points[size - 1], center)
    in_reach = if packed.can_anchor(anchor) { @pack(points[..size], anchor, center) } else { 0 }
    if in_reach == size {
      @run_passes()
      return size
    }

    // A shorter stretch has another anchor, so this makes sure that there are few tries.
    size = min(in_reach, size - size / 8)
  }

  unthinned = min(points.size, 2 * min_stretch)
  for place in 0..unthinned { @places[place] = i32(place) }
  (@start, @size) = (0, unthinned)
  unthinned
}

// A point that's near a stretch and stands in for the center. It's within the hull of the center
// and the stretch's ends, and those ends are never dropped.
inline fn anchor_for(first: Point, last: Point, center: Point) -> Point {
  if is_near(first, center) and is_near(last, center) { return center }

  (x, y) = ((Int(first.x) + last.x) / 2, (Int(first.y) + last.y) / 2)
  (inward_x, inward_y) = (center.x - x, center.y - y)
  distance = max(max(inward_x.abs(), inward_y.abs()), reach)
  anchor = Point {
    x: i32(x + inward_x * (reach / 2) / distance),
    y: i32(y + inward_y * (reach / 2) / distance),
  }

  (a, b, c) =
    (height(first, last, anchor), height(last, center, anchor), height(center, first, anchor))
  if (a > 0 and b > 0 and c > 0) or (a < 0 and b < 0 and c < 0) { anchor } else { first }
}

inline fn is_near(point: Point, anchor: Point) -> Bool {
  max((Int(point.x) - anchor.x).abs(), (Int(point.y) - anchor.y).abs()) < reach
}

// Lays out the points' offsets, and counts those before the first that's out of reach. A point
// that's at the center is put at the anchor, where the first pass drops it.
simd fn Bench.pack(edit self, points: [Point], anchor: Point, center: Point) -> Size {
  require lanes <= points.size <= max_stretch

  simd512.enable()

  for next in 0..points.size by lanes {
    at = min(next, points.size - lanes)
    points.prefetch(at + prefetch_distance)
    points.prefetch(at + prefetch_distance + lanes / 2)

    (xs, ys) = (row_of(k => points[at + k].x), row_of(k => points[at + k].y))
    off_center = row_of(k => (xs[k] ^ center.x) | (ys[k] ^ center.y))
    across = row_of(k => if off_center[k] == 0 { 0 } else { xs[k] -% anchor.x })
    up = row_of(k => if off_center[k] == 0 { 0 } else { ys[k] -% anchor.y })
    far = masks.bitmask_x16(k => u32.wrap((across[k] +% reach) | (up[k] +% reach)) >= 2 * reach)
    if far != 0 { return at + masks.first_set_bit(far) }

    for k in 0..lanes {
      @offsets[first_start + at + k] = packed.pack(across[k], up[k])
    }

    for k in 0..lanes { @places[first_start + at + k] = i32(at) + i32(k) }
  }

  (@start, @size) = (first_start, points.size)
  points.size
}

simd fn Bench.run_passes(edit self) {
  simd512.enable()

  while @start > lanes {
    size = @size
    (@start, @size) = (@start - lanes, @pass(@start, size))
    if (size - @size) * 32 <= size + 32 { break }
  }
}

inline fn Bench.pass(edit self, start: Size, size: Size) -> Size {
  require lanes < start <= first_start, size <= max_stretch

  // The anchor is the neighbor beyond each end, which makes no triangle.
  @offsets[start - 1] = 0
  for k in 0..lanes { @offsets[start + size + k] = 0 }

  var to = start - lanes, first_lane: u16 = 1
  for at in start..start + size by lanes {
    offsets = row_at(@offsets, at)
    keep = uncovered(row_at(@offsets, at - 1), offsets, row_at(@offsets, at + 1)) | first_lane
    to = @store_kept(to, offsets, row_at(@places, at), keep)
    first_lane = 0
  }

  to - (start - lanes)
}

// Stores the lanes that have a bit, and returns where the next would go.
inline fn Bench.store_kept(edit self, from: Size, offsets: Row, places: Row, keep: u16) -> Size {
  var to = from
  for half in 0..2 {
    bits = u8.wrap(keep >> (8 * half))
    store_picked(edit @offsets, to, offsets, half, bits)
    store_picked(edit @places, to, places, half, bits)
    to += bits.count_ones()
  }

  to
}

// Has a bit for each point that has to stay. A point goes if it's the anchor, or is in the triangle
// that its neighbors make with the anchor. The side from the later neighbor to the anchor doesn't
// count, so that of two equal points the first stays.
inline fn uncovered(before: Row, points: Row, after: Row) -> u16 {
  (from_before, to_after, whole) =
    (cross(before, points), cross(points, after), cross(before, after))

  // Each product is at most 2^29, so this never wraps.
  slack = row_of(k => whole[k] -% from_before[k] -% to_after[k])
  least = row_of(k => min(from_before[k], slack[k]))
  most = row_of(k => max(from_before[k], slack[k]))
  margin = row_of(k => if to_after[k] < 0 { 0 -% most[k] } else { least[k] })
  masks.bitmask_x16(k => (points[k] != 0) & ((to_after[k] == 0) | (margin[k] < 0)))
}

// For each byte, the positions of its set bits.
const set_bits = list_set_bits()

fn list_set_bits() -> [[u32; 8]; 256] {
  var lists = [[u32(0); 8]; 256]
  for bits in 0..256 {
    var count = 0
    for k in 0..8 {
      if (bits >> k) & 1 == 1 {
        lists[bits][count] = u32(k)
        count += 1
      }
    }
  }

  lists
}

// Stores the lanes of half a row that have a bit, and fills the rest of eight items with junk.
inline fn store_picked(edit items: [i32], to: Size, row: Row, half: Size, bits: u8) {
  require to + 8 <= items.size, half < 2

  var from = [i32(0); 8], picked = [i32(0); 8]
  for k in 0..8 { from[k] = row[8 * half + k] }
  for k in 0..8 { picked[k] = from[set_bits[bits][k] & 7] }
  for k in 0..8 { items[to + k] = picked[k] }
}
