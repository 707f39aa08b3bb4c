// Guesses at a convex fence that a few layers won't reach, so that whatever's inside it can be
// swept aside until they've been peeled. A wrong guess only costs time, since each layer is
// checked.

import ./finish
import ./point { Point }
import ./sweep { max_sample }
import ./proofs/cover { covers }

const max_posts = 256

type PostCount = Int where 0 <= it <= 2 * max_posts

pub type Fence {
  room: [Point; 2 * max_posts] = [Point { x: 0, y: 0 }; 2 * max_posts],
  size: PostCount = 0,

  // Whether much of the sample was on its hull, so that another sweep wouldn't gain anything.
  pub readonly is_dense: Bool = false,
}

// The fence's corners, counterclockwise. There may be none.
pub fn Fence.posts(self) -> [Point] { @room[..@size] }

pub fn Fence.new() -> Fence { Fence {} }

// Peels a sample, whose layers are much thicker than those of all the points.
pub fn guess(points: [Point], layers: Size) -> Fence {
  require points.size >= 16

  var room = [Point { x: 0, y: 0 }; max_sample]
  edit sample = room[..min(points.size / 16, max_sample)]
  sweep.take_sample(points, edit sample)

  // A sharp corner wears away fastest, by a depth that goes with the root of the density.
  var start: Size = 0, corners = finish.hull(edit sample)
  for _ in 0..2 + layers / (points.size / sample.size).isqrt() {
    peeled = if is_dense_hull(corners, sample.size) {
      drop_spikes(edit sample[start..start + corners])
    } else {
      corners
    }

    if peeled == 0 { break }
    start += peeled
    corners = finish.hull(edit sample[start..])
  }

  around(sample[start..start + corners], is_dense_hull(corners, sample.size))
}

// A filled shape's sample has far fewer corners than this.
fn is_dense_hull(corners: Size, sample_size: Size) -> Bool { corners > 64 + sample_size / 16 }

// One layer of a traced curve's sample is all of it, so there only the specks and the sharp corners
// are taken off. This moves the ends of a hull's long edges to the front, and counts them.
fn drop_spikes(edit corners: [Point]) -> Size {
  require corners.size >= 12
  claim result <= corners.size

  long = extent(corners) / min(64, corners.size / 12)
  var dropped: Size = 0, was_long = distance(corners[corners.size - 1], corners[0]) > long
  first = corners[0]
  for at in 0..corners.size {
    is_long =
      distance(corners[at], if at + 1 < corners.size { corners[at + 1] } else { first }) > long
    if is_long or was_long {
      corners.swap(dropped, at)
      dropped += 1
    }

    was_long = is_long
  }

  dropped
}

// A fence on some of a hull's corners. A dense hull is at the surface, so it's drawn in a little.
fn around(corners: [Point], is_dense: Bool) -> Fence {
  if corners.size < 3 { return Fence { is_dense } }

  // A hull's edges add up to at most four times its extent, so these posts should fit. If they
  // didn't, the fence would only be smaller.
  spacing = if corners.size <= max_posts { 0 } else { extent(corners) / (max_posts / 4) + 1 }
  center = finish.rough_center(corners)
  var fence = Fence { is_dense }, last = corners[0]
  for at, corner in corners {
    if at > 0 and distance(last, corner) < spacing { continue }
    if fence.size == fence.room.size { break }
    last = corner
    fence.room[fence.size] = if is_dense { drawn_in(corner, center) } else { corner }
    fence.size += 1
  }

  fence.size = finish.hull(edit fence.room[..fence.size])
  fence
}

fn drawn_in(point: Point, center: Point) -> Point {
  Point {
    x: i32(point.x + (Int(center.x) - point.x) / 256),
    y: i32(point.y + (Int(center.y) - point.y) / 256),
  }
}

// Grows to take in another fence, unless that would take too many posts.
pub fn Fence.take_in(edit self, other: Fence) -> Bool {
  claim if result {
    covers(@posts(), (old self).posts()) and covers(@posts(), other.posts())
  } else {
    @posts() == (old self).posts()
  }

  size = @size + other.size
  if size > @room.size { return false }
  @room[@size..size].copy_from(other.posts())

  spec both = @room[..size]
  prove both == (old self).posts() + other.posts()
  @size = finish.hull(edit @room[..size])
  true
}

// The longer side of the box around some points.
fn extent(points: [Point]) -> Int {
  require not points.is_empty()

  var low = points[0], high = points[0]
  for point in points {
    low = Point { x: min(low.x, point.x), y: min(low.y, point.y) }
    high = Point { x: max(high.x, point.x), y: max(high.y, point.y) }
  }

  distance(low, high)
}

fn distance(a: Point, b: Point) -> Int { max((Int(a.x) - b.x).abs(), (Int(a.y) - b.y).abs()) }
