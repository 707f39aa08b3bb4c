// Sets aside the points that are obviously interior, in one pass.
//
// The hull of a small sample covers nearly all of the real one. It's cut into columns, and each
// column gets the tallest box that fits inside it. Testing a point then takes one lookup and no
// multiplication, whatever the shape and its tilt.

import masks
import cpu/simd
import cpu/simd512
import ./marks { run_size }
import ./partition
import ./point { Located, Point, Tagged }

const column_count = 1024
const block_size = 16
const points_in_line = 8
const prefetch_distance = 512

pub const max_sample = 8192

// Below this, making the boxes costs more than they save.
const min_points = 8192

// Column k starts at `left + (k << shift)`, and its box has `sizes[k]` values of y, starting at
// `bottoms[k]`. Coordinates are kept as u32, so that one wrapping subtraction and one comparison
// test both ends of a range. The last box is always empty, and stands for every x beyond the
// columns.
data Boxes {
  left: u32,
  shift: Shift,
  bottoms: [u32; column_count] = [0; column_count],
  sizes: [u32; column_count] = [0; column_count],
}

type Shift = Int where 0 <= it < 32

// Moves the points that may be corners to the front, in order, and counts them.
pub fn sweep(edit points: [Point]) -> Size {
  if points.size < min_points { return points.size }
  sweep_by_sample(edit points, min(4 * points.size.isqrt(), max_sample))
}

fn sweep_by_sample(edit points: [Point], sample_size: Size) -> Size {
  require 0 < sample_size <= min(points.size, max_sample)
  claim is_permutation(points, old points)
  claim result <= points.size

  stride = points.size / sample_size
  var room = [Tagged { x: 0, y: 0, tag: 0 }; max_sample]
  edit sample = room[..sample_size]
  for k in 0..sample_size {
    point = points[sampled_at(k, stride)]
    sample[k] = Tagged { x: point.x, y: point.y, tag: u32(k) }
  }

  corners = sample[..partition.hull(edit sample)]
  boxes = boxes_inside(corners)

  // A corner can be on a box's edge, and is then kept without being tested.
  var is_boxed = [false; max_sample], kept: Size = 0
  for corner in corners {
    is_boxed[corner.tag] = boxes.has_side(corner.x, corner.y, corner.y)
  }

  for k in 0..sample_size {
    if is_boxed[k] {
      points.swap(kept, sampled_at(k, stride))
      kept += 1
    }
  }

  kept + keep_unboxed(edit points[kept..], boxes)
}

// Moves some points to the front, in order, and counts them. The others are all in or on a
// convex fence.
pub fn sweep_inside(edit points: [Point], fence: [Point]) -> Size {
  claim is_permutation(points, old points)
  claim result <= points.size

  keep_unboxed(edit points, boxes_inside(fence))
}

// Copies points from all over the array. Moving them instead would spoil the order of the rest.
pub fn take_sample(points: [Point], edit sample: [Point]) {
  require 0 < sample.size <= points.size

  stride = points.size / sample.size
  for k in 0..sample.size { sample[k] = points[sampled_at(k, stride)] }
}

// Artwork often comes row by row, where an even stride could sample only a few columns.
inline fn sampled_at(k: Size, stride: Size) -> Size {
  k * stride + Int((u64(k) *% 0x9e37_79b9_7f4a_7c15).mul_high(u64(stride)))
}

// Since the hull is convex, a box is inside it if both of the box's sides are.
fn boxes_inside<T: Located + Plain>(corners: [T]) -> Boxes {
  require not corners.is_empty()

  left = Int(corners[0].point().x)
  var right = left
  for corner in corners { right = max(right, corner.point().x) }
  shift = u64((right - left) / (column_count - 1)).bit_width()

  var boxes = Boxes { left: u32.wrap(left), shift }
  if left == right { return boxes }

  var lower = Border { corner_at: 0, step: 1 }
  var upper = Border { corner_at: 0, step: corners.size - 1 }
  for column in 0..(right - left + 1) >> shift {
    first_x = left + (column << shift)
    last_x = first_x + (1 << shift) - 1
    bottom = max(lower.y_at(corners, first_x, :ceiling), lower.y_at(corners, last_x, :ceiling))
    top = min(upper.y_at(corners, first_x, :floor), upper.y_at(corners, last_x, :floor))
    if bottom < top {
      // The top row is left out, so that the tallest box's size fits a u32.
      boxes.bottoms[column] = u32.wrap(bottom)
      boxes.sizes[column] = u32(top - bottom)
    }
  }

  boxes
}

// Walks from left to right along the lower or the upper half of a hull. A step is added to a
// corner's position, and wraps around.
type Border { corner_at: Size, step: Size }

// The border's y at an x that's within the hull's width, and no less than the last one.
fn Border.y_at<T: Located + Plain>(edit self, corners: [T], x: Int, rounding: Round) -> Int {
  loop {
    stepped = @corner_at + @step
    next_at = if stepped < corners.size { stepped } else { stepped - corners.size }
    (start, end) = (corners[@corner_at].point(), corners[next_at].point())
    if start.x < end.x and x <= end.x {
      rise = (Int(end.y) - start.y).mul_div(x - start.x, Int(end.x) - start.x, rounding)
      return start.y + (rise else panic("it's no more than the whole edge's rise"))
    }

    @corner_at = next_at
  }
}

// Moves the points that are in no box to the front, and counts them. The last few, which don't fill
// a run, are all kept.
simd fn keep_unboxed(edit points: [Point], boxes: Boxes) -> Size {
  claim is_permutation(points, old points)
  claim result <= points.size

  simd.enable_gathers()
  simd512.enable()

  var kept: Size = 0, at: Size = 0
  while at + run_size <= points.size {
    for line in 0..run_size by points_in_line { points.prefetch(at + line + prefetch_distance) }

    if not is_run_boxed(points, at, boxes) {
      var unboxed: u64 = 0
      for block in 0..run_size by block_size {
        unboxed |= u64(unboxed_in_block(points, at + block, boxes)) << block
      }

      kept = marks.keep(edit points, kept, at, unboxed)
    }

    at += run_size
  }

  for last in at..points.size {
    points.swap(kept, last)
    kept += 1
  }

  kept
}

// Points that come in order are close together, so one test of the box around them usually does
// for a whole run. Since the hull is convex, that box is inside it if both of its sides are.
inline fn is_run_boxed(points: [Point], at: Size, boxes: Boxes) -> Bool {
  require at + run_size <= points.size

  var lows = [i32.max_value(); 16], highs = [i32.min_value(); 16]
  for line in 0..run_size / points_in_line {
    var coordinates = [i32(0); 16]
    for k in 0..16 {
      point = points[at + line * points_in_line + k / 2]
      coordinates[k] = if k % 2 == 0 { point.x } else { point.y }
    }

    for k in 0..16 { lows[k] = min(lows[k], coordinates[k]) }
    for k in 0..16 { highs[k] = max(highs[k], coordinates[k]) }
  }

  (low, high) = (fold_pairs(lows, (a, b) => min(a, b)), fold_pairs(highs, (a, b) => max(a, b)))
  boxes.has_side(low.x, low.y, high.y) & boxes.has_side(high.x, low.y, high.y)
}

// Joins all the even lanes into an x, and all the odd ones into a y.
inline fn fold_pairs(row: [i32; 16], join: fn(i32, i32) -> i32) -> Point {
  var eight = [i32(0); 8], four = [i32(0); 4]
  for k in 0..8 { eight[k] = join(row[k], row[k + 8]) }
  for k in 0..4 { four[k] = join(eight[k], eight[k + 4]) }
  Point { x: join(four[0], four[2]), y: join(four[1], four[3]) }
}

inline fn Boxes.has_side(self, x: i32, low: i32, high: i32) -> Bool {
  column = min((u32.wrap(x) -% @left) >> @shift, column_count - 1)
  (bottom, size) = (@bottoms[column], @sizes[column])
  max(u32.wrap(low) -% bottom, u32.wrap(high) -% bottom) < size
}

// Has a bit for each point of a block that's in no box. Each loop is a few vector instructions.
inline fn unboxed_in_block(points: [Point], at: Size, boxes: Boxes) -> u16 {
  require at + block_size <= points.size

  var xs = [u32(0); block_size], ys = [u32(0); block_size], columns = [u32(0); block_size]
  var bottoms = [u32(0); block_size], sizes = [u32(0); block_size]
  for k in 0..block_size { xs[k] = u32.wrap(points[at + k].x) }
  for k in 0..block_size { ys[k] = u32.wrap(points[at + k].y) }
  for k in 0..block_size {
    columns[k] = min((xs[k] -% boxes.left) >> boxes.shift, column_count - 1)
  }

  for k in 0..block_size { bottoms[k] = boxes.bottoms[columns[k] % column_count] }
  for k in 0..block_size { sizes[k] = boxes.sizes[columns[k] % column_count] }
  masks.bitmask_x16(k => ys[k] -% bottoms[k] >= sizes[k])
}
