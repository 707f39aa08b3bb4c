// Points and rectangles for the tests to work on.

import math { tau }
import random
import ../outline { Point, Rectangle }

pub const low = i32.min_value()
pub const high = i32.max_value()

pub fn points(pairs: [(i32, i32)]) -> List<Point> { pairs.map(((x, y)) => Point { x, y }) }

// A solid block of 20 by 10 points.
pub fn block() -> List<Point> { points(block_pairs()) }

pub fn block_pairs() -> List<(i32, i32)> { List.filled_by(200, k => (i32(k % 20), i32(k / 20))) }

pub fn frame_of(take inside: List<Point>) -> Rectangle {
  outline.tightest_rectangle(edit inside) else panic("there are points")
}

// With so few values, generated points are often equal or in line.
pub type Step = Int where 0 <= it <= 6

// Where a grid's lines are. The last two reach both ends of the range, and `ends` has points that
// miss a line by far less than a float could see.
pub type Grid = unit | even | ends

pub fn on_grid(grid: Grid, steps: [(Step, Step)]) -> List<Point> {
  steps.map(((x, y)) => Point { x: grid_line(grid, x), y: grid_line(grid, y) })
}

fn grid_line(grid: Grid, step: Step) -> i32 {
  match grid {
    :unit => i32(step - 3)
    :even => i32(low + step * 715_827_882)
    :ends => [low, low + 1, -1, 0, 1, high - 1, high][step]
  }
}

// A gap that just joins, or just misses, some lines of a grid.
pub fn gap_for(seed: Int) -> Int {
  distances: List<Int> = [
    1,
    2,
    715_827_882,
    1_431_655_764,
    (1 << 31) - 1,
    1 << 31,
    (1 << 32) - 2,
    (1 << 32) - 1,
  ]
  distances[seed.floor_div(2).floor_mod(distances.size)] - seed.floor_mod(2)
}

// One of the 512 subsets of a 3 by 3 grid.
pub fn subset(grid: Grid, bits: Int) -> List<Point> {
  var steps = List<(Step, Step)>()
  for k in 0..9 {
    if (bits >> k) & 1 == 1 { steps.push((k % 3 * 3, k / 3 * 3)) }
  }

  on_grid(grid, steps)
}

pub type Shape = square | disc | ring | diamond | sliver | blobs

// From a few pixels to the whole range, with those on each side of the switch to 128 bits.
pub const radii: List<Int> = [3, 200, 1_000_000, (1 << 30) - 1, (1 << 30) + 9, 1_600_000_000, high]

pub fn radius_for(seed: Int) -> Int { radii[seed.floor_mod(radii.size)] }

// Random points in a shape, which is placed at random.
pub fn scatter(shape: Shape, radius: Int, size: Size, seed: Int) -> List<Point> {
  var rng = random.new(seed)
  (center_x, center_y) =
    (rng.between(low + radius, high - radius), rng.between(low + radius, high - radius))
  slope = 2.0 * rng.float() - 1.0
  List.filled_by(size, _ => {
    (x, y) = unit_point(shape, slope, edit rng)
    Point { x: i32(center_x + scaled(x, radius)), y: i32(center_y + scaled(y, radius)) }
  })
}

fn unit_point(shape: Shape, slope: F64, edit rng: random.Rng) -> (F64, F64) {
  (a, b) = (2.0 * rng.float() - 1.0, 2.0 * rng.float() - 1.0)
  match shape {
    :square => (a, b)
    :disc => (b.abs().sqrt() * (a * tau).cos(), b.abs().sqrt() * (a * tau).sin())
    :ring => ((a * tau).cos(), (a * tau).sin())
    :diamond => (a, if b < 0.0 { a.abs() - 1.0 } else { 1.0 - a.abs() })
    :sliver => (a, a * slope)
    :blobs => (0.99 * a.round() + 0.01 * b, 0.99 * b.round() + 0.01 * a * slope)
  }
}

fn scaled(unit: F64, radius: Int) -> Int {
  (unit * F64(radius)).round().to_int() else panic("it's finite")
}

// Points and a few marks, which are crowded enough to make pieces of many sizes. Some points are
// equal, and some crowd into blots.
pub fn dusty_page(gap: Int, size: Size, seed: Int) -> (List<Point>, List<Point>) {
  var rng = random.new(seed)
  reach = (2 * gap + 1) * size.isqrt() / rng.between(3, 8)
  var dust = List<Point>()
  for _ in 0..size + rng.below(4) {
    (near, within) = if rng.below(3) == 0 and dust.last() is some(last) {
      (last, rng.between(0, gap))
    } else {
      (Point { x: 0, y: 0 }, reach)
    }

    (x, y) = (near.x + rng.between(-within, within), near.y + rng.between(-within, within))
    dust.push(Point { x: i32(x), y: i32(y) })
  }

  marks = dust.split_off(size)
  (dust, marks)
}

// A crowd at the tip of a parabola, and a few points ever farther up it. Each of the first splits
// takes off just one of those.
pub fn lopsided(crowd: Size) -> List<Point> {
  xs = List.filled_by(16, k => 1 << k) + List.filled_by(crowd, k => k * 7 % 16)
  xs.map(x => Point { x: i32(x), y: i32(x * x) })
}

// Outlines, in the order that a tracer would give. A star doubles back as seen from its middle.
pub type Trace = oval | flower | star | box | two_laps | line

// Starts anywhere, goes either way, and is placed at random.
pub fn trace(kind: Trace, radius: Int, size: Size, seed: Int) -> List<Point> {
  var rng = random.new(seed)
  (center_x, center_y) =
    (rng.between(low + radius, high - radius), rng.between(low + radius, high - radius))
  (start, squash) = (rng.float(), 2.0 * rng.float() - 1.0)
  List.filled_by(size, at => {
    (x, y) = traced_point(kind, (start + F64(at) / F64(size)) * tau)
    Point { x: i32(center_x + scaled(x, radius)), y: i32(center_y + scaled(y * squash, radius)) }
  })
}

fn traced_point(kind: Trace, angle: F64) -> (F64, F64) {
  (length, heading) = match kind {
    :oval => (1.0, angle)
    :flower => (0.8 + 0.2 * (5.0 * angle).cos(), angle)
    :star => (0.6 + 0.4 * (4.0 * angle).cos(), angle + 0.7 * (4.0 * angle + 1.0).sin())
    :box => (0.999 / max(angle.cos().abs(), angle.sin().abs()), angle)
    :two_laps => (0.9 + 0.1 * angle.cos(), 2.0 * angle)
    :line => (angle.cos(), 1.0)
  }

  (length * heading.cos(), length * heading.sin())
}

// Part of a circle around the origin that's a million units wide, with points a step apart.
pub fn arc(step: Int, wobble: Int, size: Size, seed: Int) -> List<Point> {
  var rng = random.new(seed)
  (radius, start) = (500_000, rng.float() * tau)
  List.filled_by(size, at => {
    angle = start + F64(at * step) / F64(radius)
    Point {
      x: i32(scaled(angle.cos(), radius) + rng.between(0, wobble)),
      y: i32(scaled(angle.sin(), radius) + rng.between(0, wobble)),
    }
  })
}

pub fn middle(among: [Point]) -> Point {
  Point {
    x: i32(among.sum(point => Int(point.x)) / among.size),
    y: i32(among.sum(point => Int(point.y)) / among.size),
  }
}
