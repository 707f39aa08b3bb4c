// Peels layers off points that are roughly in order, without spoiling that order.
//
// For each layer, the points that survive thinning are copied to a pool, and the hull is found
// there. Its corners wait in the pool, and leave holes in the array, which are only closed when the
// pool is full. So a slab of the array that has lost no point doesn't have to be thinned again.

import masks
import cpu/simd512
import ./circle
import ./finish
import ./partition
import ./point { Located, Point, Tagged, rank }
import ./thin { Bench }

const capacity = 65_536

// Points that are out of order are arranged a poolful at a time, and each of those is a lap of the
// outline with survivors of its own.
const max_laps = 8
const max_slabs = 512
const max_remembered = 31
const block_size = 32
const prefetch_distance = 512

// The positions of a slab's survivors. If there are none, it's thinned again.
data Slab { count: u32 = 0, survivors: [u32; max_remembered] = [0; max_remembered] }

type Peeler {
  // A hole is a point at the center, and never enters the pool.
  center: Point,
  slabs: [Slab; max_slabs] = [Slab {}; max_slabs],

  // The pool starts with this many corners, each of which has left a hole.
  waiting: Size = 0,
}

// Moves layers to the front, at most one for each of `sizes`, says there how many points each has,
// and counts them. It stops short of a layer that's too large for the pool, or that doesn't enclose
// the center and all of the fence.
pub fn peel(edit points: [Point], fence: [Point], center: Point, edit sizes: [Int]) -> Size {
  var entries = [Tagged { x: 0, y: 0, tag: 0 }; capacity]
  peel_through(edit entries, edit points, fence, center, edit sizes)
}

fn peel_through(
  edit pool: [Tagged],
  edit points: [Point],
  fence: [Point],
  center: Point,
  edit sizes: [Int],
) -> Size {
  if points.size > u32.max_value() or pool.is_empty() { return 0 }

  var peeler = Peeler { center }, bench = Bench.new()
  if points.size <= max_laps * pool.size and not seems_in_order(points, center, edit bench) {
    for lap in 0..points.size by pool.size {
      circle.arrange(edit points[lap..min(lap + pool.size, points.size)], center, edit pool)
    }
  }

  var start: Size = 0, done: Size = 0, last_pooled: Size = 0
  while done < sizes.size {
    has_room = peeler.waiting + last_pooled + last_pooled / 16 <= pool.size
    pooled = if has_room or peeler.waiting == 0 {
      peeler.fill(edit pool[peeler.waiting..], points[start..], edit bench)
    } else {
      none
    }

    size = pooled else {
      if peeler.waiting == 0 { break }
      start += peeler.close_holes(edit points[start..], pool)
      continue
    }

    edit layer = pool[peeler.waiting..peeler.waiting + size]
    corners = layer[..partition.hull(edit layer)]
    if not (finish.encloses(corners, center)
        and fence.all(post => finish.encloses(corners, post))) {
      break
    }

    peeler.take_out(edit points[start..], corners)
    sizes[done] = corners.size
    (done, last_pooled) = (done + 1, size)
  }

  _ = peeler.close_holes(edit points[start..], pool)
  done
}

// Whether thinning a few stretches leaves few of their points.
fn seems_in_order(points: [Point], center: Point, edit bench: Bench) -> Bool {
  var tried = 0, left = 0
  for at in 0..points.size by points.size / 8 + 1 {
    tried += bench.thin_some(points[at..], center)
    left += bench.survivors().size
  }

  left * 16 <= tried
}

// Slabs have a power of two points, so that a corner's is quick to find.
fn slab_shift(size: Size) -> Int { max(size / max_slabs, thin.max_stretch - 1).bit_width() }

// Copies the survivors of every slab to the pool and counts them, or returns none if they don't
// fit.
fn Peeler.fill(edit self, edit pool: [Tagged], points: [Point], edit bench: Bench) -> Size? {
  shift = slab_shift(points.size)
  var size: Size = 0
  for number in 0..points.size.ceil_div(1 << shift) {
    edit slab = @slabs[number]
    if slab.count > 0 {
      if size + slab.count > pool.size { return none }
      for at in slab.survivors[..slab.count] {
        pool[size] = entry(points, at)
        size += 1
      }

      continue
    }

    (first, end) = (size, min((number + 1) << shift, points.size))
    var at = number << shift
    while at < end {
      stretch = bench.thin_some(points[at..end], @center)
      if size + bench.survivors().size > pool.size { return none }
      for place in bench.survivors() {
        // Thinning can leave a hole, which mustn't be taken for a corner.
        pool[size] = entry(points, at + place)
        size += Int(rank(points[at + place]) != rank(@center))
      }

      at += stretch
    }

    if size - first <= max_remembered {
      slab.count = u32(size - first)
      for k, survivor in pool[first..size] { slab.survivors[k] = survivor.tag }
    }
  }

  size
}

inline fn entry(points: [Point], at: Size) -> Tagged {
  Tagged { x: points[at].x, y: points[at].y, tag: u32(at) }
}

fn Peeler.take_out(edit self, edit points: [Point], corners: [Tagged]) {
  shift = slab_shift(points.size)
  for corner in corners {
    points[corner.tag] = @center
    @slabs[Int(corner.tag) >> shift].count = 0
  }

  @waiting += corners.size
}

// Puts the corners that are waiting at the front of the array, and counts them.
fn Peeler.close_holes(edit self, edit points: [Point], pool: [Tagged]) -> Size {
  corners = @waiting
  if corners == 0 { return 0 }

  // Some of the points may really have been at the center.
  gap = shift_others_back(edit points, @center)
  points[corners..gap].fill(@center)
  for at, corner in pool[..corners] { points[at] = corner.point() }

  for edit slab in @slabs { slab.count = 0 }
  @waiting = 0
  corners
}

// Moves the points that aren't holes to the back, in order, and returns where they start.
simd fn shift_others_back(edit points: [Point], hole: Point) -> Size {
  simd512.enable()

  var to = points.size, end = points.size
  while end >= block_size {
    at = end - block_size
    for line in 0..block_size by 8 { points.prefetch(at + line - prefetch_distance) }

    holes = masks.bitmask_x32(k => rank(points[at + k]) == rank(hole))
    others = holes.leading_zeros()
    if to - end >= block_size {
      // Copying a whole block is quicker, and what's copied too many lands in the gap.
      copy_block(points[..end][at..end], edit points[end..][to - end - block_size..to - end])
    } else {
      points.copy_items(end - others, to - others, others)
    }

    to -= others
    end -= min(others + 1, block_size)
  }

  for at in reverse 0..end {
    if points[at] != hole {
      to -= 1
      points[to] = points[at]
    }
  }

  to
}

inline fn copy_block(from: [Point], edit to: [Point]) {
  require from.size == block_size, to.size == block_size

  for k in 0..block_size { to[k] = from[k] }
}
