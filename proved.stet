// Claims about the package as a caller uses it, and about the rules that judge it.

must be proved

import ./outline { Cleaned, Frame, Gap, Point, Rectangle, Scan, SpeckSize }
import ./core/proofs/cover { HalfPlane }
import ./core/proofs/pieces
import ./core/proofs/quarters
import ./core/proofs/reorder
import ./core/proofs/rules { encloses, is_hull, is_in_box, touch }

// A frame that's made from only the hull's corners, as in README.md, cuts off no point at all.
pub fn frame_from_corners(edit points: [Point]) -> Rectangle? {
  claim is_permutation(points, old points)
  claim (result is none) == points.is_empty()
  claim if result is some(found) { found.frame().holds_all(old points) }

  corners = outline.hull(edit points)
  spec before = points
  frame = outline.tightest_rectangle(edit points[..corners])
  proof if frame is some(found) {
    holds_what_is_covered(found.frame(), before[..corners], before)
  }

  frame
}

proof fn holds_what_is_covered(frame: Frame, corners: [Point], points: [Point]) {
  require frame.holds_all(corners), cover.covers(corners, points)
  claim frame.holds_all(points)

  prove every point in points { frame.holds(point) } by {
    stays_in(HalfPlane { x: frame.x, y: frame.y, limit: frame.right }, corners, point)
    stays_in(HalfPlane { x: -frame.x, y: -frame.y, limit: -frame.left }, corners, point)
    stays_in(HalfPlane { x: -frame.y, y: frame.x, limit: frame.top }, corners, point)
    stays_in(HalfPlane { x: frame.y, y: -frame.x, limit: -frame.bottom }, corners, point)
  }
}

proof fn stays_in(half: HalfPlane, corners: [Point], point: Point) {
  require cover.is_within(point, corners)
  require every corner in corners { half.x * corner.x + half.y * corner.y <= half.limit }
  claim half.x * point.x + half.y * point.y <= half.limit
}

// Cropping along the whole corners, as in README.md, cuts off no point. Each is on or to the left
// of every edge, and since that says little of a crop with no area, it's in the corners' box too.
pub fn crop_cuts_off_nothing(edit points: [Point], clear_space: F64) -> [Point; 4]? {
  require clear_space >= 0.0, clear_space.is_finite()
  claim if result is some(corners) {
    every point in old points { encloses(corners, point) and is_in_box(corners, point) }
  }

  spec before = points
  frame = try frame_from_corners(edit points)
  corners = try frame.whole_corners(clear_space)
  prove every point in before { encloses(corners, point) and is_in_box(corners, point) } by {
    quarters.crop_holds(frame.frame(), corners, rules.in_steps(clear_space), point)
  }

  corners
}

// A `should_peel` may allocate, panic or hang. With one that doesn't, nor does `peel_while`. This
// one can accept or refuse any layer, or fail at one.
pub fn peel_while_adds_nothing(edit points: [Point], refused: Point, fatal: Point) -> Size
    fails Stopped {
  claim is_permutation(points, old points)
  claim never allocates
  claim terminates
  claim never panics except ["deep recursion"]

  outline.peel_while(edit points, layer => judge(layer, refused, fatal))
}

// The claims of `peel_while` are about its helper `ask`. These say that its answers and its
// failures are the closure's own.
pub fn peel_while_obeys(edit points: [Point], refused: Point, fatal: Point) -> Size fails Stopped {
  claim every outline.ask(layer, _, _) returned agreed {
    judge(layer, refused, fatal) returns agreed
  }

  claim fails == judge failed _

  outline.peel_while(edit points, layer => judge(layer, refused, fatal))
}

fn judge(layer: [Point], refused: Point, fatal: Point) -> Bool fails Stopped {
  if layer.has(fatal) { fail Stopped {} }
  not layer.has(refused)
}

pub data Stopped {}

// What cleaning must never do to a designer's work.
pub fn clean_harms_no_artwork(
  edit points: [Point],
  gap: Gap,
  speck_size: SpeckSize,
  marks: [Point],
) -> Cleaned {
  spec scan = Scan { points: old points, gap, speck_size, marks }
  require marks.size <= 100
  claim result.specks + result.corners <= points.size

  // It never cuts a piece in two, or takes a point that a designer clicked on.
  claim every speck in points[..result.specks] {
    (every kept in points[result.specks..] { not touch(speck, kept, gap) })
      and every mark in marks { not touch(mark, speck, gap) }
  }

  claim if speck_size == 0 { result.specks == 0 }
  claim every point in old points {
    points[..result.specks].has(point) or encloses(points[result.specks..][..result.corners], point)
  }

  found = outline.clean(edit points, gap, speck_size, marks)
  prove every speck in points[..found.specks] { speck_size > 0 and not scan.is_marked(speck) } by {
    pieces.joins_itself(scan, speck)
  }

  prove every speck in points[..found.specks] {
    every kept in points[found.specks..] { not touch(speck, kept, gap) }
  } by {
    if touch(speck, kept, gap) { pieces.speck_spreads(scan, speck, kept) }
  }

  found
}

// Nor does it avoid that by keeping everything.
pub proof fn lone_point_is_speck(scan: Scan, lone: Point) {
  require scan.points.has(lone), scan.speck_size > 0, not scan.is_marked(lone)
  require every point in scan.points { point == lone or not touch(lone, point, scan.gap) }
  claim scan.is_speck(lone)

  pieces.joins_itself(scan, lone)
  pieces.small_is_speck(scan, lone, [lone])
}

// Cleaning the artwork again removes nothing.
pub fn clean_twice(edit points: [Point], gap: Gap, speck_size: SpeckSize, marks: [Point]) -> Size {
  require marks.size <= 100
  claim result == 0

  spec scan = Scan { points, gap, speck_size, marks }
  first = outline.clean(edit points, gap, speck_size, marks)

  edit artwork = points[first.specks..]
  spec cleaned = Scan { points: artwork, gap, speck_size, marks }
  prove every point in cleaned.points { not cleaned.is_speck(point) } by {
    pieces.stays_artwork(scan, cleaned, point)
  }

  second = outline.clean(edit artwork, gap, speck_size, marks)
  second.specks
}

// Which points are specks doesn't depend on their order.
pub proof fn specks_ignore_order(scan: Scan, shuffled: [Point], point: Point) {
  spec other = Scan { ..scan, points: shuffled }

  require is_permutation(shuffled, scan.points)

  claim other.is_speck(point) == scan.is_speck(point)

  if not scan.is_speck(point) { pieces.stays_artwork(scan, other, point) }
  if not other.is_speck(point) { pieces.stays_artwork(other, scan, point) }
}

// The rules would notice each kind of wrong hull.
pub proof fn only_one_hull_of_a_square() {
  spec (a, b, c, d, on_edge, inside) = (at(0, 0), at(4, 0), at(4, 4), at(0, 4), at(2, 0), at(1, 2))
  spec points = [a, b, c, d, on_edge, inside]
  claim is_hull([a, b, c, d], points)
  claim not is_hull([a, b, c], points)
  claim not is_hull([a, d, c, b], points)
  claim not is_hull([b, c, d, a], points)
  claim not is_hull([a, on_edge, b, c, d], points)
  claim not is_hull([a, b, c, d, inside], points)
  claim not is_hull([a, b, c, d, a, b, c, d], points)
}

// They'd notice a frame that cuts off a point, and one that fits but is at the wrong tilt.
pub proof fn only_one_frame_of_a_diamond() {
  spec points = [at(0, 1), at(1, 0), at(2, 1), at(1, 2)]
  claim not Frame { x: 1, y: 0, left: 0, right: 1, bottom: 0, top: 1 }.is_tightest(points)
  claim not Frame { x: 1, y: 0, left: 0, right: 2, bottom: 0, top: 2 }.is_tightest(points)

  prove Frame { x: 1, y: 1, left: 1, right: 3, bottom: -1, top: 1 }.holds_all(points)
}

// A frame with no area can still be too long.
pub proof fn only_one_frame_of_a_line() {
  spec points = [at(0, 0), at(2, 0)]
  claim not Frame { x: 1, y: 0, left: 0, right: 9, bottom: 0, top: 0 }.is_tightest(points)
  claim not Frame { x: 0, y: 1, left: 0, right: 0, bottom: -9, top: 0 }.is_tightest(points)
}

spec fn at(x: i32, y: i32) -> Point { Point { x, y } }
