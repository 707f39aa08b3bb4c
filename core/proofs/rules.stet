// The spec's rules, as definitions for claims. Their arithmetic is exact, and they call none of the
// code that they judge.

import ../point { Point }

// Whether these are the corners of the points' hull, given that each is one of the points.
pub spec fn is_hull(corners: [Point], points: [Point]) -> Bool {
  (every point in points { encloses(corners, point) })
    and has_no_duplicates(corners)
    and turns_left_at_every_corner(corners)
    and starts_at_lowest_leftmost(corners)
}

// How many corners each layer has, outermost first. Once the points have run out, a layer has none.
pub spec data Layers { sizes: List<Int> }

// Whether the points start with these layers, each of which is the hull of what the others left.
pub spec fn Layers.are_first_in(self, points: [Point]) -> Bool {
  every k in 0..@sizes.size { is_layer(points, start_of(@sizes, k), @sizes[k]) }
}

pub spec fn is_layer(points: [Point], start: Int, size: Int) -> Bool {
  0 <= start <= start + size <= points.size
    and is_hull(points[start..start + size], points[start..])
}

pub spec fn start_of(sizes: [Int], layer: Int) -> Int {
  require 0 <= layer <= sizes.size

  sizes[..layer].sum()
}

// Some points, and the settings that they're cleaned with.
pub spec data Scan { points: List<Point>, gap: Int, speck_size: Int, marks: List<Point> }

pub spec data Chain { links: List<Point> }
pub spec data Piece { members: List<Point> }

pub spec fn touch(a: Point, b: Point, gap: Int) -> Bool {
  -gap <= Int(a.x) - b.x <= gap and -gap <= Int(a.y) - b.y <= gap
}

pub spec fn Scan.is_chain(self, chain: Chain, first: Point, last: Point) -> Bool {
  chain.links.size > 0
    and chain.links[0] == first
    and chain.links[chain.links.size - 1] == last
    and (every link in chain.links { @points.has(link) })
    and every at in 1..chain.links.size { touch(chain.links[at - 1], chain.links[at], @gap) }
}

// Whether two points are in the same piece.
pub spec fn Scan.joins(self, first: Point, last: Point) -> Bool {
  opaque

  any chain: Chain { @is_chain(chain, first, last) }
}

// Whether a point's piece touches no mark, and fits in a list of the speck size. That list needs
// only one of several equal points.
pub spec fn Scan.is_speck(self, point: Point) -> Bool {
  opaque

  any piece: Piece {
    piece.members.size <= @speck_size and every other in @points {
      if @joins(point, other) { piece.members.has(other) and not @is_marked(other) }
    }
  }
}

pub spec fn Scan.is_marked(self, point: Point) -> Bool {
  any mark in @marks { touch(mark, point, @gap) }
}

// Any rectangle, with a side in the direction (x, y). Its sides' places are measured along and
// across that, in units of one over its length, so they can be as fine as you like.
pub spec data Frame { x: Int, y: Int, left: Int, right: Int, bottom: Int, top: Int }

pub spec fn Frame.holds(self, point: Point) -> Bool {
  @left <= @x * point.x + @y * point.y <= @right and @bottom <= @x * point.y - @y * point.x <= @top
}

pub spec fn Frame.holds_all(self, points: [Point]) -> Bool {
  (@x != 0 or @y != 0) and every point in points { @holds(point) }
}

// A frame's area is its width times its height, over the square of its direction's length.
pub spec fn Frame.is_no_larger(self, other: Frame) -> Bool {
  (@right - @left) * (@top - @bottom) * (other.x * other.x + other.y * other.y)
    <= (other.right - other.left) * (other.top - other.bottom) * (@x * @x + @y * @y)
}

// Whether there's a point on each of its sides.
pub spec fn Frame.touches(self, points: [Point]) -> Bool {
  (any point in points { @x * point.x + @y * point.y == @left })
    and (any point in points { @x * point.x + @y * point.y == @right })
    and (any point in points { @x * point.y - @y * point.x == @bottom })
    and (any point in points { @x * point.y - @y * point.x == @top })
}

// Whether it holds all the points, and no smaller rectangle does, at any tilt. Area alone would let
// one around a line be of any length.
pub spec fn Frame.is_tightest(self, points: [Point]) -> Bool {
  @holds_all(points) and @touches(points) and every other: Frame {
    if other.holds_all(points) { @is_no_larger(other) }
  }
}

// Clear space in 256ths, rounded up. Multiplying a float by 256 is exact.
pub spec fn in_steps(clear_space: F64) -> Int { (clear_space * 256.0).ceil().to_int() else 0 }

// Whether these are its corners with some clear space, each rounded outward by less than 2.
pub spec fn Frame.rounds_to(self, corners: [Point], steps: Int) -> Bool {
  corners.size == 4
    and every at in 0..4 { corner_of(self, at).rounds_to(pixel(corners[at]), steps) }
}

// Whether one of its corners can be rounded in that way to somewhere out of range.
pub spec fn Frame.rounds_out_of_range(self, steps: Int) -> Bool {
  any at in 0..4 {
    any to: Pixel {
      corner_of(self, at).rounds_to(to, steps) and not to.is_in_range()
    }
  }
}

// Whether these include, in its place, each corner that's whole once the sides have moved out.
pub spec fn Frame.keeps_whole_corners(self, corners: [Point], margin: Int) -> Bool {
  corners.size == 4 and every at in 0..4 {
    every point: Point {
      if corner_of(self, at).grown(margin).is_at(pixel(point)) { corners[at] == point }
    }
  }
}

// Where two of a frame's sides meet. The first faces the direction (x, y), and the second faces to
// the left of that. Each one's place is measured the way that it faces.
pub spec data Corner { x: Int, y: Int, first: Int, second: Int }

// A whole point, which may be out of range.
pub spec data Pixel { x: Int, y: Int }

pub spec fn pixel(point: Point) -> Pixel { Pixel { x: point.x, y: point.y } }

pub spec fn Pixel.is_in_range(self) -> Bool {
  -(1 << 31) <= @x < 1 << 31 and -(1 << 31) <= @y < 1 << 31
}

// They run counterclockwise from the bottom left.
pub spec fn corner_of(frame: Frame, at: Int) -> Corner {
  Frame { x, y, left, right, bottom, top } = frame
  match at {
    0 => Corner { x: -x, y: -y, first: -left, second: -bottom }
    1 => Corner { x: y, y: -x, first: -bottom, second: right }
    2 => Corner { x, y, first: right, second: top }
    else => Corner { x: -y, y: x, first: top, second: -left }
  }
}

// How far a pixel is beyond a side, times the direction's length.
pub spec fn Corner.past_first(self, to: Pixel) -> Int { @x * to.x + @y * to.y - @first }
pub spec fn Corner.past_second(self, to: Pixel) -> Int { @x * to.y - @y * to.x - @second }

pub spec fn Corner.is_at(self, to: Pixel) -> Bool { @past_first(to) == 0 and @past_second(to) == 0 }

pub spec fn Corner.grown(self, margin: Int) -> Corner {
  Corner { ..self, first: @first + margin, second: @second + margin }
}

// Whether a pixel is on or beyond both sides once they've moved out, and less than 2 from where
// they then meet. That holds for every clear space that rounds up to this many 256ths. The exact
// move is seldom a fraction, so the distance is taken after a shorter move, which only makes it
// longer.
pub spec fn Corner.rounds_to(self, to: Pixel, steps: Int) -> Bool {
  opaque

  (first, second, norm) = (256 * @past_first(to), 256 * @past_second(to), @x * @x + @y * @y)
  first >= 0
    and first * first >= steps * steps * norm
    and second >= 0
    and second * second >= steps * steps * norm
    and any moved: i128 {
      is_at_most(moved, max(steps - 1, 0), norm)
        and is_under_two(first - moved, second - moved, norm)
    }
}

// Whether a distance that's been multiplied by the root of `norm` is at most some steps.
pub spec fn is_at_most(distance: Int, steps: Int, norm: Int) -> Bool {
  distance >= 0 and distance * distance <= steps * steps * norm
}

// The same for an offset in 256ths, and whether it's shorter than 2.
pub spec fn is_under_two(first: Int, second: Int, norm: Int) -> Bool {
  first * first + second * second < 512 * 512 * norm
}

// Whether a point is in or on a convex polygon, which may be only a segment or a point.
pub spec fn encloses(corners: [Point], point: Point) -> Bool {
  if corners.size == 0 { return false }
  if corners.size <= 2 {
    return is_between(corners[0], corners[corners.size - 1], point)
  }

  every i in 0..corners.size {
    turn(corners[i], corners[(i + 1) % corners.size], point) >= 0
  }
}

// Whether a point is in or on the level rectangle around some corners.
pub spec fn is_in_box(corners: [Point], point: Point) -> Bool {
  (any corner in corners { corner.x <= point.x })
    and (any corner in corners { corner.x >= point.x })
    and (any corner in corners { corner.y <= point.y })
    and any corner in corners { corner.y >= point.y }
}

spec fn has_no_duplicates(corners: [Point]) -> Bool {
  every i in 0..corners.size {
    every j in 0..i { corners[i] != corners[j] }
  }
}

spec fn turns_left_at_every_corner(corners: [Point]) -> Bool {
  corners.size <= 2 or every i in 0..corners.size {
    turn(corners[i], corners[(i + 1) % corners.size], corners[(i + 2) % corners.size]) > 0
  }
}

spec fn starts_at_lowest_leftmost(corners: [Point]) -> Bool {
  every corner in corners { (corners[0].x, corners[0].y) <= (corner.x, corner.y) }
}

spec fn is_between(a: Point, b: Point, point: Point) -> Bool {
  turn(a, b, point) == 0
    and min(a.x, b.x) <= point.x <= max(a.x, b.x)
    and min(a.y, b.y) <= point.y <= max(a.y, b.y)
}

// Positive if the path from a through b to c turns left, and 0 if it's straight.
pub spec fn turn(a: Point, b: Point, c: Point) -> Int {
  opaque

  (Int(b.x) - a.x) * (Int(c.y) - b.y) - (Int(b.y) - a.y) * (Int(c.x) - b.x)
}
