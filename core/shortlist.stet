// Lists the few points of a dense stretch that its next several layers can take.
//
// In each block of the stretch, a point a little under the surface is made a post. Whatever is in
// the triangle that two neighboring posts make with the anchor can't be a corner while those posts
// are there, and is left off the list. So the list holds until a layer takes a post.

part of thin

pub const max_listed = 448

const block_size = 64
const block_count = max_stretch / block_size
const block_rows = block_size / lanes

// A post is this many times nearer to its block's highest point than the lowest one is. A deeper
// post lasts longer, but makes a longer list.
const post_depth_ratio = 8

const post_flag: u16 = 0x8000

pub type Shortlist {
  anchor: Point = Point { x: 0, y: 0 },
  size: Listed = 0,

  // A point that has been taken is left at the anchor.
  offsets: [Packed; max_listed] = [0; max_listed],
  places: [u16; max_listed] = [0; max_listed],
}

type Listed = Int where 0 <= it <= max_listed

pub fn Shortlist.new() -> Shortlist { Shortlist {} }

pub inline fn Shortlist.point(self, number: Size) -> Point {
  proved require @is_tidy() and number < @size
  claim result == @points()[number]

  offset = @offsets[number]
  Point { x: @anchor.x + x_of(offset), y: @anchor.y + y_of(offset) }
}

// Takes a point off the list. Returns its place in the stretch, and whether the list still holds.
pub inline fn Shortlist.take_out(edit self, number: Size) -> (Size, Bool) {
  require number < max_listed
  claim result.0 == (old self).place_of(number) and result.1 == not (old self).is_post(number)
  claim self == (old self).without(number)

  @offsets[number] = 0
  (@places[number] & ~post_flag, @places[number] < post_flag)
}

// Like `thin_some`, but the survivors are numbers on the list.
pub simd fn Bench.thin_listed(edit self, list: Shortlist) {
  proved require list.is_tidy()
  claim list.thins_to(@survivors())

  simd512.enable()

  spec var chosen: [Int] = []
  var to: Size = first_start
  for at in 0..list.size by lanes {
    invariant to == first_start + chosen.size and chosen.size <= at
    invariant is_choice(chosen, min(at, list.size))
    invariant every k, number in chosen {
      @offsets[first_start + k] == list.offsets[number] and @places[first_start + k] == number
    }

    invariant every number in 0..min(at, list.size) { chosen.has(number) == list.has(number) }

    offsets = row_at(list.offsets, at)
    keep = masks.bitmask_x16(k => offsets[k] != 0)
    prove at % lanes == 0 and at + lanes <= (list.size + lanes - 1) / lanes * lanes
    prove every k in 0..lanes { at + k < list.size or list.offsets[at + k] == 0 }
    prove every k in 0..lanes { has_bit(keep, k) == list.has(at + k) }
    proof choose_more(chosen, keep, at, list.size)
    spec chosen = chosen + set_lanes(keep, at)
    to = @store_kept(to, offsets, row_of(k => i32(at) + i32(k)), keep)
  }

  (@start, @size) = (first_start, to - first_start)
  spec numbers = @survivors()
  prove every k, number in chosen {
    numbers[k] == number and @live_offsets()[k] == list.offsets[number]
  }

  @run_passes(proof_only(list.source()))
  proof listed_thins(list, chosen, numbers, @survivors())
}

// Makes a stretch's list, unless its points are too far apart or the list would be too long. Those
// that are left off are within the hull of the posts and the center.
pub fn Bench.make_list(edit self, points: [Point], center: Point, edit list: Shortlist) -> Bool {
  require points.size == max_stretch
  claim if result { list.is_of(points, center) and list.holds(points, center) }

  first = points.find_where(point => point != center) else return false
  last = points.find_last_where(point => point != center) else return false
  anchor = anchor_for(points[first], points[last], center)
  if anchor == points[first] or not packed.can_anchor(anchor) { return false }
  if @pack(points, anchor, center) < points.size { return false }

  list.anchor = anchor
  posts = @find_posts(first, last)
  spec source = source_of(points, anchor, center)
  is_listed = @list_uncovered(posts, edit list, proof_only(source))
  proof if is_listed { new_list_holds(list, points, center, posts) }
  is_listed
}

// The places of the first point, a post for each block, and the last point.
type Posts = [u16; block_count + 2]

type Place = Int where 0 <= it < max_stretch

simd fn Bench.find_posts(self, first: Place, last: Place) -> Posts {
  claim result[0] == first and result[block_count + 1] == last
  claim every block in 0..block_count { result[block + 1] / block_size == block }

  simd512.enable()

  offsets = @offsets[first_start..first_start + max_stretch]
  var posts = [u16(0); block_count + 2]
  (posts[0], posts[block_count + 1]) = (u16(first), u16(last))
  outwards = outwards_of(offsets, first, last)
  for block in 0..block_count {
    invariant every done in 0..block { posts[done + 1] / block_size == done }

    at = block * block_size
    posts[block + 1] = u16(at + post_in(offsets[at..at + block_size], outwards[block]))
  }

  posts
}

// For each block, a direction that's about at a right angle to the stretch there, and away from the
// anchor. It takes the stretch for a parabola through its ends and its middle.
inline fn outwards_of(offsets: [Packed], first: Place, last: Place) -> [Packed; block_count] {
  var middle = max_stretch / 2
  while middle < last and offsets[middle] == 0 { middle += 1 }

  ((a_x, a_y), (b_x, b_y), (c_x, c_y)) =
    (floats(offsets[first]), floats(offsets[middle]), floats(offsets[last]))
  scale: F32 = if a_x * c_y > a_y * c_x { 1.0 } else { -1.0 }
  (early_x, early_y, late_x, late_y) = (b_x - a_x, b_y - a_y, c_x - b_x, c_y - b_y)
  length = max(early_x.abs() + early_y.abs(), late_x.abs() + late_y.abs()) + 1.0

  var outwards = [i32(0); block_count]
  for block in 0..block_count {
    lateness = (2.0 * F32(i32(block)) + 1.0) / F32(block_count) - 0.5
    x = (early_x + lateness * (late_x - early_x)) * (scale * F32(reach / 2) / length)
    y = (early_y + lateness * (late_y - early_y)) * (scale * F32(reach / 2) / length)
    outwards[block] =
      packed.pack(i32(y.to_int_clamped(-reach, reach)), i32((-x).to_int_clamped(-reach, reach)))
  }

  outwards
}

inline fn floats(offset: Packed) -> (F32, F32) { (F32(x_of(offset)), F32(y_of(offset))) }

// The place of the highest point that's deep enough to be a post.
inline fn post_in(block: [Packed], outward: Packed) -> Size {
  require block.size == block_size
  claim result < block_size

  var heights = [[i32(0); lanes]; block_rows]
  var highs = [i32.min_value(); lanes], lows = [i32.max_value(); lanes]
  for row in 0..block_rows {
    offsets = row_at(block, row * lanes)
    heights[row] = packed.dot(offsets, row_of(_ => outward))
    for k in 0..lanes { highs[k] = max(highs[k], heights[row][k]) }
    for k in 0..lanes {
      lows[k] = min(lows[k], if offsets[k] == 0 { i32.max_value() } else { heights[row][k] })
    }
  }

  high = highest(highs)
  low = min(high, ~highest(row_of(k => ~lows[k])))
  limit = i32(high - (Int(high) - low) / post_depth_ratio)

  var unders = [i32.min_value(); lanes]
  for row in 0..block_rows {
    for k in 0..lanes {
      unders[k] =
        max(unders[k], if heights[row][k] <= limit { heights[row][k] } else { i32.min_value() })
    }
  }

  under = highest(unders)
  var found: u64 = 0
  for row in 0..block_rows {
    found |= u64(masks.bitmask_x16(k => heights[row][k] == under)) << (row * lanes)
  }

  // Any place in the block makes a right list, and a bad one only makes it longer.
  min(masks.first_set_bit(found), block_size - 1)
}

inline fn highest(row: Row) -> i32 {
  var high = i32.min_value()
  for k in 0..lanes { high = max(high, row[k]) }
  high
}

simd fn Bench.list_uncovered(
  edit self,
  posts: Posts,
  edit list: Shortlist,
  source: ProofOnly<Source>,
) -> Bool {
  spec all = (old @offsets)[first_start..first_start + max_stretch]
  proved require source.has_offsets(all)
    and source.has_posts(posts)
    and list.anchor == source.anchor
  claim if result { list.is_made_from(source, posts) }

  simd512.enable()

  forced = post_bits(posts)

  // The list is gathered at the bench's start, and never catches up with the points that it's from.
  spec var chosen: [Int] = []
  var size: Size = 0
  for block in 0..block_count {
    invariant @has_gathered(all, posts, chosen)

    (before, post, after) = (posts[block], posts[block + 1], posts[block + 2])
    proof listed_is_behind(source, posts, chosen, block * block_size)
    prove @offsets[first_start + before] == all[before]
    prove @offsets[first_start + post] == all[post]
    prove @offsets[first_start + after] == all[after]
    cover = cover_of(
      @offsets[first_start + before],
      @offsets[first_start + post],
      @offsets[first_start + after],
    )
    for row in 0..block_rows {
      invariant source.is_listed_up_to(posts, chosen, block * block_size + row * lanes)

      at = block * block_size + row * lanes
      offsets = row_at(@offsets, first_start + at)
      prove every k in 0..lanes { offsets[k] == all[at + k] }
      keep = cover.keeps(offsets, u16.wrap(forced[block] >> (row * lanes)))
      proof list_one_row(source, all, posts, chosen, cover, forced[block], block, row, keep)
      size = @gather_row(
        size,
        offsets,
        at,
        post,
        keep,
        proof_only(all),
        proof_only(posts),
        proof_only(chosen),
      )
      spec chosen = chosen + set_lanes(keep, at)
    }

    if size > max_listed { return false }
  }

  @copy_to_list(size, edit list)
  proof copied_list_is_right(list, source, all, posts, chosen)
  true
}

// Has a bit for each post, in a word for each block.
inline fn post_bits(posts: Posts) -> [u64; block_count] {
  proved require every place in posts { place < max_stretch }
  claim every place in posts { has_bit(result[place / block_size], place % block_size) }

  var words = [u64(0); block_count]
  for place in posts { words[place / block_size] |= u64(1) << (place % block_size) }

  words
}

inline fn Bench.gather_row(
  edit self,
  size: Size,
  offsets: Row,
  at: Size,
  post: u16,
  keep: u16,
  all: ProofOnly<List<Packed>>,
  posts: ProofOnly<Posts>,
  chosen: ProofOnly<List<Int>>,
) -> Size {
  proved require size == chosen.size and size <= at and at % lanes == 0 and at < max_stretch
  proved require @has_gathered(all, posts, chosen) and post == posts[at / block_size + 1]
  proved require every k in 0..lanes { offsets[k] == all[at + k] }
  claim result == (chosen + set_lanes(keep, at)).size
    and @has_gathered(all, posts, chosen + set_lanes(keep, at))

  places = row_of(k => i32(at) + i32(k))
  flagged = row_of(k => if places[k] == post { places[k] | post_flag } else { places[k] })
  prove every k in 0..lanes { flagged[k] == entry_for(posts, at + k) }
  proof set_lanes_are_right(keep, at)
  @store_kept(size, offsets, flagged, keep)
}

inline fn Bench.copy_to_list(edit self, size: Size, edit list: Shortlist) {
  require 0 < size <= max_listed
  claim list.size == size and list.anchor == (old list).anchor and list.ends_with_zeros()
  claim every k in 0..size {
    list.offsets[k] == (old @offsets)[k]
      and list.places[k]
        == u16.wrap((old @places)[k]) | if k == 0 or k == size - 1 { post_flag } else { 0 }
  }

  for k in 0..lanes { @offsets[size + k] = 0 }
  for at in 0..size by lanes {
    invariant every k in 0..at {
      list.offsets[k] == @offsets[k] and list.places[k] == u16.wrap(@places[k])
    }

    (offsets, places) = (row_at(@offsets, at), row_at(@places, at))
    for k in 0..lanes { list.offsets[at + k] = offsets[k] }
    for k in 0..lanes { list.places[at + k] = u16.wrap(places[k]) }
  }

  list.size = size
  list.places[0] |= post_flag
  list.places[size - 1] |= post_flag
}

// The offsets whose product with each side's normal is at most that side's limit.
data Cover { normals: [Packed; 4], limits: [i32; 4] }

// A part of the two triangles that three posts make with the anchor. If the posts aren't in order
// around the anchor, it covers nothing.
inline fn cover_of(before: Packed, post: Packed, after: Packed) -> Cover {
  proved require is_short(before) and is_short(post) and is_short(after)
  claim result.is_under(before, post, after) or result.is_under(after, post, before)

  (a, b, c) = if packed.turn(before, after) > 0 {
    (before, post, after)
  } else {
    (after, post, before)
  }

  (early, late) = (packed.turn(a, b), packed.turn(b, c))
  is_in_order = (early > 0) & (late > 0)
  Cover {
    normals: [packed.normal(0, a), packed.normal(a, b), packed.normal(b, c), packed.normal(c, 0)],
    limits: [if is_in_order { 0 } else { i32.min_value() }, early, late, 0],
  }
}

// Has a bit for each offset that isn't the anchor, and is either forced or not covered.
inline fn Cover.keeps(self, offsets: Row, forced: u16) -> u16 {
  proved require every k in 0..lanes { is_short(offsets[k]) }
  claim every k in 0..lanes {
    has_bit(result, k) == (offsets[k] != 0 and (has_bit(forced, k) or not @has(offsets[k])))
  }

  (@misses(offsets) | forced) & masks.bitmask_x16(k => offsets[k] != 0)
}

inline fn Cover.misses(self, offsets: Row) -> u16 {
  proved require every k in 0..lanes { is_short(offsets[k]) }
  claim every k in 0..lanes { has_bit(result, k) == not @has(offsets[k]) }

  var beyond = [[i32(0); lanes]; 4]
  for side in 0..4 {
    normal = @normals[side]
    beyond[side] = packed.dot(offsets, row_of(_ => normal))
  }

  ~masks.bitmask_x16(
    k => (beyond[0][k] <= @limits[0])
      & (beyond[1][k] <= @limits[1])
      & (beyond[2][k] <= @limits[2])
      & (beyond[3][k] <= @limits[3])
  )
}

pub inline fn Shortlist.prefetch(self, number: Size) {
  @offsets.prefetch(number)
  @places.prefetch(number)
}

pub inline fn Shortlist.prefetch_offsets(self) {
  for at in 0..max_listed by lanes { @offsets.prefetch(at) }
}
