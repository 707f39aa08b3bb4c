// Sets aside the points that are obviously interior, in one pass.
//
// The hull of a small sample covers nearly all of the real one. It's cut into columns, and each
// column gets the tallest box that fits inside it. Testing a point then takes one lookup and no
// multiplication, whatever the shape and its tilt.

part proofs/sweep

import masks
import cpu/simd
import cpu/simd512
import ./bitmask { run_size }
import ./partition
import ./point { Located, Point, points_of }
import ./slot { Sampled, Slot }
import ./proofs/cover { HalfPlane, covers, is_within }
import ./proofs/reorder
import ./proofs/rules { turn }

const column_count = 1024
const block_size = 16
const points_in_line = 8
const prefetch_distance = 512

pub const max_sample = 8192

// Below this, making the boxes costs more than they save.
const min_points = 8192

// Column k starts at `left + (k << shift)`, and its box has `sizes[k]` values of y, starting at
// `bottoms[k]`. Coordinates are kept as u32, so that one wrapping subtraction and one comparison
// test both ends of a range. The last box is always empty, and stands for every x beyond the
// columns.
data Boxes {
  left: u32,
  shift: Shift,
  bottoms: [u32; column_count] = [0; column_count],
  sizes: [u32; column_count] = [0; column_count],
}

type Shift = Int where 0 <= it < 32

// Moves the points that may be corners to the front, in order, and counts them.
pub fn sweep(edit points: [Point]) -> Size {
  claim is_permutation(points, old points)
  claim result <= points.size
  claim covers(points[..result], points)

  if points.size < min_points { return points.size }

  sweep_by_sample(edit points, min(4 * points.size.isqrt(), max_sample))
}

fn sweep_by_sample(edit points: [Point], sample_size: Size) -> Size {
  require 0 < sample_size <= min(points.size, max_sample)
  claim is_permutation(points, old points)
  claim result <= points.size
  claim covers(points[..result], points)

  stride = points.size / sample_size
  var room = [Slot.blank(); max_sample]
  edit sample = room[..sample_size]
  for k in 0..sample_size {
    point = points[sampled_at(k, stride, proof_only(points.size))]
    sample[k] = Slot.sampled(point, u32(k))
  }

  corners = sample[..partition.hull(edit sample)]
  boxes = boxes_inside(corners)

  kept = keep_boxed_corners(edit points, corners, boxes, stride, sample_size)
  spec before = points
  unboxed = keep_unboxed(edit points[kept..], boxes)
  proof reorder.in_part(points, before, kept, points.size)
  proof corners_stay(points, old points, kept + unboxed, points_of(corners), boxes)
  kept + unboxed
}

// A sample's corner can be on a box's edge, so it's moved to the front, where it isn't tested.
inline fn keep_boxed_corners(
  edit points: [Point],
  corners: [Sampled],
  boxes: Boxes,
  stride: Size,
  sample_size: Size,
) -> Size {
  require sample_size <= max_sample
  proved require has_strides(points.size, stride, sample_size)
  proved require every corner in corners { is_sampled(corner, points, stride, sample_size) }
  claim is_permutation(points, old points)
  claim result <= points.size
  claim every corner in corners {
    if boxes.has(corner.point()) { points[..result].has(corner.point()) }
  }

  var is_boxed = [false; max_sample], kept: Size = 0
  for at, corner in corners {
    invariant every done in corners[..at] {
      is_boxed[done.sample_number()] == boxes.has(done.point())
    }

    point = corner.point()
    is_boxed[corner.sample_number()] = boxes.has_side(point.x, point.y, point.y)
  }

  for k in 0..sample_size {
    invariant kept <= k and kept <= points.size and is_permutation(points, old points)
    invariant every later in k..sample_size {
      points[place_of(later, stride)] == (old points)[place_of(later, stride)]
    }

    invariant every done in 0..k {
      not is_boxed[done] or any at in 0..kept { points[at] == (old points)[place_of(done, stride)] }
    }

    if is_boxed[k] {
      points.swap(kept, sampled_at(k, stride, proof_only(points.size)))
      kept += 1
    }
  }

  kept
}

// Moves some points to the front, in order, and counts them. The others are all in or on a
// convex fence.
pub fn sweep_inside(edit points: [Point], fence: [Point]) -> Size {
  require not fence.is_empty()
  claim is_permutation(points, old points)
  claim result <= points.size
  claim covers(fence, points[result..])

  boxes = boxes_inside(fence)
  kept = keep_unboxed(edit points, boxes)
  prove every point in points[kept..] { is_within(point, fence) } by {
    within_boxes(point, boxes, fence)
  }

  kept
}

// Copies points from all over the array. Moving them instead would spoil the order of the rest.
pub fn take_sample(points: [Point], edit sample: [Point]) {
  require 0 < sample.size <= points.size

  stride = points.size / sample.size
  for k in 0..sample.size {
    sample[k] = points[sampled_at(k, stride, proof_only(points.size))]
  }
}

// Artwork often comes row by row, where an even stride could sample only a few columns.
inline fn sampled_at(k: Size, stride: Size, size: ProofOnly<Size>) -> Size {
  proved require place_of(k, stride) < size
  claim result == place_of(k, stride) and result < size

  k * stride + Int((u64(k) *% 0x9e37_79b9_7f4a_7c15).mul_high(u64(stride)))
}

// Since the hull is convex, a box is inside it if both of the box's sides are.
fn boxes_inside<T: Located + Plain>(corners: [T]) -> Boxes {
  require not corners.is_empty()
  claim result.are_inside(points_of(corners))

  left = Int(corners[0].point().x)
  var right = left
  spec var right_at = 0
  for at, corner in corners {
    invariant 0 <= right_at < corners.size
      and right == corners[right_at].point().x
      and left <= right

    spec right_at = if corner.point().x > right { at } else { right_at }
    right = max(right, corner.point().x)
  }

  shift = u64((right - left) / (column_count - 1)).bit_width()
  prove shift < 32 and (right - left) / (column_count - 1) < 1 << shift
  columns = (right - left + 1) >> shift
  prove columns < column_count and columns << shift <= right - left + 1 by { cases shift }

  var boxes = Boxes { left: u32.wrap(left), shift }
  if left == right {
    proof columns_are_inside(boxes, points_of(corners))
    return boxes
  }

  var lower = Border { corner_at: 0, step: 1, right_at: proof_only(right_at) }
  var upper = Border { corner_at: 0, step: corners.size - 1, right_at: proof_only(right_at) }
  for column in 0..columns {
    invariant lower.right_at == right_at and upper.right_at == right_at
    invariant lower.is_before(points_of(corners), left + (column << shift))
    invariant upper.is_before(points_of(corners), left + (column << shift))
    invariant boxes.left == u32.wrap(left) and boxes.shift == shift
    invariant every other in 0..column_count {
      boxes.sizes[other] == 0
        or (other < column and is_inside(boxes.box(other), points_of(corners)))
    }

    first_x = left + (column << shift)
    last_x = first_x + (1 << shift) - 1
    prove first_x <= last_x <= right and last_x + 1 == left + ((column + 1) << shift) by {
      cases shift
    }

    bottoms = (lower.y_at(corners, first_x, :ceiling), lower.y_at(corners, last_x, :ceiling))
    tops = (upper.y_at(corners, first_x, :floor), upper.y_at(corners, last_x, :floor))
    (bottom, top) = (max(bottoms.0, bottoms.1), min(tops.0, tops.1))
    if bottom < top {
      // The top row is left out, so that the tallest box's size fits a u32.
      boxes.bottoms[column] = u32.wrap(bottom)
      boxes.sizes[column] = u32(Int(top) - bottom)
      prove boxes.box(column) == Bounds { first_x, last_x, bottom, top }
      proof between_borders(boxes.box(column), points_of(corners), bottoms, tops)
    }
  }

  proof columns_are_inside(boxes, points_of(corners))
  boxes
}

// Walks from left to right along the lower or the upper half of a hull. A step is added to a
// corner's position, and wraps around.
type Border { corner_at: Size, step: Size, right_at: ProofOnly<Int> }

// The border's y at an x that's within the hull's width, and no less than the last one.
fn Border.y_at<T: Located + Plain>(edit self, corners: [T], x: Int, rounding: Round) -> i32 {
  proved require @is_before(points_of(corners), x) and x <= corners[@right_at].point().x
  proved require rounding is :floor | :ceiling
  claim @is_before(points_of(corners), x) and @right_at == old @right_at
  claim is_on_border(x, result, rounding, points_of(corners))

  for walked in 0..corners.size {
    invariant walked
      < if @step == 1 {
        @corner_at + 1
      } else if @corner_at == 0 {
        1
      } else {
        corners.size - @corner_at + 1
      }

    invariant @is_before(points_of(corners), x) and @right_at == old @right_at

    stepped = @corner_at + @step
    next_at = if stepped < corners.size { stepped } else { stepped - corners.size }
    (start, end) = (corners[@corner_at].point(), corners[next_at].point())
    if start.x < end.x and x <= end.x {
      y = y_between(start, end, x, rounding)
      return y
    }

    @corner_at = next_at
  }

  never
}

inline fn y_between(start: Point, end: Point, x: Int, rounding: Round) -> i32 {
  require start.x <= x <= end.x, start.x < end.x
  proved require rounding is :floor | :ceiling
  claim is_rounded(x, result, rounding, start, end)

  (up, along, across) = (Int(end.y) - start.y, x - start.x, Int(end.x) - start.x)
  rise = up.mul_div(along, across, rounding) else never
  i32(start.y + rise)
}

// Moves the points that are in no box to the front, and counts them. The last few, which don't fill
// a run, are all kept.
simd fn keep_unboxed(edit points: [Point], boxes: Boxes) -> Size {
  claim is_permutation(points, old points)
  claim result <= points.size
  claim every at in result..points.size { boxes.surround(points[at]) }

  simd.enable_gathers()
  simd512.enable()

  var kept: Size = 0, at: Size = 0
  while at + run_size <= points.size {
    invariant every swept in kept..at { boxes.surround(points[swept]) }

    for line in 0..run_size by points_in_line { points.prefetch(at + line + prefetch_distance) }

    if not is_run_boxed(points, at, boxes) {
      var unboxed: u64 = 0
      for block in 0..run_size by block_size {
        invariant every k in 0..block { has_bit(unboxed, k) or boxes.has(points[at + k]) }

        row = unboxed_in_block(points, at + block, boxes)
        unboxed |= u64(row) << block
      }

      prove every place in kept..at + run_size {
        has_bit(unboxed, place - at) or boxes.surround(points[place])
      }

      kept = bitmask.keep(edit points, kept, at, unboxed)
    }

    at += run_size
  }

  for last in at..points.size {
    points.swap(kept, last)
    kept += 1
  }

  kept
}

// Points that come in order are close together, so one test of the box around them usually does
// for a whole run. Since the hull is convex, that box is inside it if both of its sides are.
inline fn is_run_boxed(points: [Point], at: Size, boxes: Boxes) -> Bool {
  require at + run_size <= points.size
  claim if result {
    every place in at..at + run_size { boxes.surround(points[place]) }
  }

  var lows = [i32.max_value(); 16], highs = [i32.min_value(); 16]
  for line in 0..run_size / points_in_line {
    invariant every place in at..at + line * points_in_line {
      is_in_lanes(points[place], lows, highs, (place - at) % points_in_line)
    }

    var coordinates = [i32(0); 16]
    for k in 0..16 {
      point = points[at + line * points_in_line + k / 2]
      coordinates[k] = if k % 2 == 0 { point.x } else { point.y }
    }

    for k in 0..16 { lows[k] = min(lows[k], coordinates[k]) }
    for k in 0..16 { highs[k] = max(highs[k], coordinates[k]) }
  }

  (low, high) = bounds_of(lows, highs)
  boxes.has_side(low.x, low.y, high.y) & boxes.has_side(high.x, low.y, high.y)
}

inline fn bounds_of(lows: [i32; 16], highs: [i32; 16]) -> (Point, Point) {
  claim every k in 0..points_in_line { result.0.x <= lows[2 * k] and result.0.y <= lows[2 * k + 1] }
  claim every k in 0..points_in_line {
    result.1.x >= highs[2 * k] and result.1.y >= highs[2 * k + 1]
  }

  (fold_pairs(lows, (a, b) => min(a, b)), fold_pairs(highs, (a, b) => max(a, b)))
}

// Joins all the even lanes into an x, and all the odd ones into a y.
inline fn fold_pairs(row: [i32; 16], join: fn(i32, i32) -> i32) -> Point {
  var eight = [i32(0); 8], four = [i32(0); 4]
  for k in 0..8 { eight[k] = join(row[k], row[k + 8]) }
  for k in 0..4 { four[k] = join(eight[k], eight[k + 4]) }
  Point { x: join(four[0], four[2]), y: join(four[1], four[3]) }
}

inline fn Boxes.has_side(self, x: i32, low: i32, high: i32) -> Bool {
  claim result == (@has(Point { x, y: low }) and @has(Point { x, y: high }))

  column = min((u32.wrap(x) -% @left) >> @shift, column_count - 1)
  (bottom, size) = (@bottoms[column], @sizes[column])
  max(u32.wrap(low) -% bottom, u32.wrap(high) -% bottom) < size
}

// Has a bit for each point of a block that's in no box. Each loop is a few vector instructions.
inline fn unboxed_in_block(points: [Point], at: Size, boxes: Boxes) -> u16 {
  require at + block_size <= points.size
  claim every k in 0..block_size { has_bit(result, k) == not boxes.has(points[at + k]) }

  var xs = [u32(0); block_size], ys = [u32(0); block_size], columns = [u32(0); block_size]
  var bottoms = [u32(0); block_size], sizes = [u32(0); block_size]
  for k in 0..block_size { xs[k] = u32.wrap(points[at + k].x) }
  for k in 0..block_size { ys[k] = u32.wrap(points[at + k].y) }
  for k in 0..block_size {
    columns[k] = min((xs[k] -% boxes.left) >> boxes.shift, column_count - 1)
  }

  for k in 0..block_size { bottoms[k] = boxes.bottoms[columns[k] % column_count] }
  for k in 0..block_size { sizes[k] = boxes.sizes[columns[k] % column_count] }
  masks.bitmask_x16(k => ys[k] -% bottoms[k] >= sizes[k])
}
