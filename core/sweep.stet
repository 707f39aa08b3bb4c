// Sets aside the points that are obviously interior, in one pass.
//
// The hull of a small sample covers nearly all of the real one. It's cut into columns, and each
// column gets the tallest box that fits inside it. Testing a point then takes one lookup and no
// multiplication, whatever the shape and its tilt.

import masks
import cpu/simd
import ./partition
import ./point { Point }

const column_count = 1024
const block_size = 16
const prefetch_distance = 512

// Below this, making the boxes costs more than they save.
const min_points = 8192

// Column k starts at `left + (k << shift)`, and its box has `sizes[k]` values of y, starting at
// `bottoms[k]`. Coordinates are kept as u32, so that one wrapping subtraction and one comparison
// test both ends of a range. The last box is always empty, and stands for every x beyond the
// columns.
data Boxes {
  left: u32,
  shift: Shift,
  bottoms: [u32; column_count] = [0; column_count],
  sizes: [u32; column_count] = [0; column_count],
}

type Shift = Int where 0 <= it < 32

// Moves the points that may be corners to the front, and counts them. Every corner is among them,
// though its duplicates may not be.
pub fn sweep(edit points: [Point]) -> Size {
  if points.size < min_points { return points.size }
  sweep_by_sample(edit points, points.size.isqrt() / 4)
}

// Samples one point in each `stride`. The sample's corners are kept without being tested, since
// they may be on a box's edge.
fn sweep_by_sample(edit points: [Point], stride: Size) -> Size {
  require 0 < stride <= points.size
  claim is_permutation(points, old points)
  claim 0 < result <= points.size

  sample_size = points.size / stride
  for k in 0..sample_size { points.swap(k, k * stride + jitter(k, stride)) }
  corners = partition.hull(edit points[..sample_size])
  boxes = boxes_inside(points[..corners])
  corners + keep_unboxed(edit points[corners..], boxes)
}

// Artwork often comes row by row, where an even stride could sample only a few columns.
inline fn jitter(k: Size, stride: Size) -> Size {
  Int((u64(k) *% 0x9e37_79b9_7f4a_7c15).mul_high(u64(stride)))
}

// Since the hull is convex, a box is inside it if both of the box's sides are.
fn boxes_inside(corners: [Point]) -> Boxes {
  require not corners.is_empty()

  left = Int(corners[0].x)
  var right = left
  for corner in corners { right = max(right, corner.x) }
  shift = u64((right - left) / (column_count - 1)).bit_width()

  var boxes = Boxes { left: u32.wrap(left), shift }
  if left == right { return boxes }

  var lower = Border { corner_at: 0, step: 1 }
  var upper = Border { corner_at: 0, step: corners.size - 1 }
  for column in 0..(right - left + 1) >> shift {
    first_x = left + (column << shift)
    last_x = first_x + (1 << shift) - 1
    bottom = max(lower.y_at(corners, first_x, :ceiling), lower.y_at(corners, last_x, :ceiling))
    top = min(upper.y_at(corners, first_x, :floor), upper.y_at(corners, last_x, :floor))
    if bottom < top {
      // The top row is left out, so that the tallest box's size fits a u32.
      boxes.bottoms[column] = u32.wrap(bottom)
      boxes.sizes[column] = u32(top - bottom)
    }
  }

  boxes
}

// Walks from left to right along the lower or the upper half of a hull. A step is added to a
// corner's position, and wraps around.
type Border { corner_at: Size, step: Size }

// The border's y at an x that's within the hull's width, and no less than the last one.
fn Border.y_at(edit self, corners: [Point], x: Int, rounding: Round) -> Int {
  loop {
    next_at = (@corner_at + @step) % corners.size
    (start, end) = (corners[@corner_at], corners[next_at])
    if start.x < end.x and x <= end.x {
      rise = (Int(end.y) - start.y).mul_div(x - start.x, Int(end.x) - start.x, rounding)
      return start.y + (rise else panic("it's no more than the whole edge's rise"))
    }

    @corner_at = next_at
  }
}

// Moves the points that are in no box to the front, and counts them. The last few, which don't fill
// a block, are all kept.
simd fn keep_unboxed(edit points: [Point], boxes: Boxes) -> Size {
  claim is_permutation(points, old points)
  claim result <= points.size

  simd.enable_gathers()

  var kept: Size = 0, at: Size = 0
  while at + block_size <= points.size {
    // A block is two cache lines.
    points.prefetch(at + prefetch_distance)
    points.prefetch(at + prefetch_distance + block_size / 2)

    var unboxed = u64(unboxed_in_block(points, at, boxes))
    while unboxed != 0 {
      points.swap(kept, at + masks.first_set_bit(unboxed))
      kept += 1
      unboxed = masks.clear_first_set_bit(unboxed)
    }

    at += block_size
  }

  for last in at..points.size {
    points.swap(kept, last)
    kept += 1
  }

  kept
}

// Has a bit for each point of a block that's in no box. Each loop is a few vector instructions.
inline fn unboxed_in_block(points: [Point], at: Size, boxes: Boxes) -> u16 {
  require at + block_size <= points.size

  var xs = [u32(0); block_size], ys = [u32(0); block_size], columns = [u32(0); block_size]
  var bottoms = [u32(0); block_size], sizes = [u32(0); block_size]
  for k in 0..block_size { xs[k] = u32.wrap(points[at + k].x) }
  for k in 0..block_size { ys[k] = u32.wrap(points[at + k].y) }
  for k in 0..block_size {
    columns[k] = min((xs[k] -% boxes.left) >> boxes.shift, column_count - 1)
  }

  for k in 0..block_size { bottoms[k] = boxes.bottoms[columns[k] % column_count] }
  for k in 0..block_size { sizes[k] = boxes.sizes[columns[k] % column_count] }
  masks.bitmask_x16(k => ys[k] -% bottoms[k] >= sizes[k])
}
