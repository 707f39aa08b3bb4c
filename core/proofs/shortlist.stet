// Why a shortlist has every point of its stretch that can be a corner, until a post is taken.

part of thin

// Whether a number is on the list, and hasn't been taken.
pub spec fn Shortlist.has(self, number: Int) -> Bool {
  0 <= number < @size and @offsets[number] != 0
}

pub spec fn Shortlist.place_of(self, number: Int) -> Int {
  (@places.get(number) else 0) % post_flag
}

pub spec fn Shortlist.is_post(self, number: Int) -> Bool {
  (@places.get(number) else 0) >= post_flag
}

pub spec fn Shortlist.without(self, number: Int) -> Shortlist {
  var list = self
  if 0 <= number < max_listed { list.offsets[number] = 0 }
  list
}

spec fn moved(anchor: Point, offset: Packed) -> Point {
  Point { x: anchor.x +% x_of(offset), y: anchor.y +% y_of(offset) }
}

// The point for each number, which is the anchor once it has been taken.
pub spec fn Shortlist.points(self) -> [Point] {
  opaque

  claim result.size == @size
  claim every number in 0..@size { result[number] == moved(@anchor, @offsets[number]) }

  @offsets[..@size].map(offset => moved(@anchor, offset))
}

spec fn Shortlist.source(self) -> Source { Source { points: @points(), anchor: @anchor } }

// The posts, with the center in place of each other point, and after them.
spec fn Shortlist.posts(self, center: Point) -> [Point] {
  opaque

  claim result.size == @size + 1 and result[@size] == center
  claim every number in 0..@size {
    result[number] == if @is_post(number) { @points()[number] } else { center }
  }

  range_list(0, @size).map(number => if @is_post(number) { @points()[number] } else { center })
    + [center]
}

// The last row is read whole.
spec fn Shortlist.ends_with_zeros(self) -> Bool {
  every number in @size..(@size + lanes - 1) / lanes * lanes { @offsets[number] == 0 }
}

pub spec fn Shortlist.is_tidy(self) -> Bool {
  packed.can_anchor(@anchor)
    and @ends_with_zeros()
    and every number in 0..@size { is_short(@offsets[number]) }
}

// Whether each number that's on the list stands for a place of its own in the stretch, and that
// isn't a hole.
pub spec fn Shortlist.is_of(self, points: [Point], center: Point) -> Bool {
  @is_tidy()
    and (every later in 0..@size {
      every earlier in 0..later { @place_of(earlier) < @place_of(later) }
    })
    and every number in 0..@size {
      @place_of(number) < points.size
        and (not @has(number)
          or (points[@place_of(number)] == @points()[number] and @points()[number] != center))
    }
}

// Whether the posts and the center cover the anchor, and every point that isn't on the list.
pub spec fn Shortlist.holds(self, points: [Point], center: Point) -> Bool {
  opaque

  @has(0)
    and @has(@size - 1)
    and @is_post(0)
    and @is_post(@size - 1)
    and is_within(@anchor, [@points()[0], @points()[@size - 1], center])
    and every place, point in points { @has_place(place) or is_within(point, @posts(center)) }
}

spec fn Shortlist.has_place(self, place: Int) -> Bool {
  any number in 0..@size { @has(number) and @place_of(number) == place }
}

// Whether these numbers cover the list, with its anchor, and include its ends.
pub spec fn Shortlist.thins_to(self, survivors: [i32]) -> Bool {
  (every number in survivors { @has(number) })
    and covers(picked(@points(), survivors, @anchor), @points())
    and (not @has(0) or (survivors.size > 0 and survivors[0] == 0))
    and (not @has(@size - 1) or (survivors.size > 0 and survivors[survivors.size - 1] == @size - 1))
}

proof fn listed_thins(list: Shortlist, chosen: [Int], numbers: [i32], survivors: [i32]) {
  require list.is_tidy(), is_choice(chosen, list.size), list.source().thins_to(numbers, survivors)
  require numbers.size == chosen.size, every k, number in chosen { numbers[k] == number }
  require every number in 0..list.size { chosen.has(number) == list.has(number) }
  claim list.thins_to(survivors)

  all = picked(list.points(), numbers, list.anchor)
  prove every k, number in chosen { all[k] == list.points()[number] }
  prove every number in 0..list.size { is_within(list.points()[number], all) }

  cover.covers_through(picked(list.points(), survivors, list.anchor), all, list.points())
}

// A list's survivors cover its whole stretch, with the center.
pub proof fn survivors_cover(list: Shortlist, points: [Point], center: Point, survivors: [i32]) {
  require list.is_of(points, center), list.holds(points, center), list.thins_to(survivors)
  claim covers(picked(list.points(), survivors, center), points)

  (outer, thinned) =
    (picked(list.points(), survivors, center), picked(list.points(), survivors, list.anchor))
  ends = [list.points()[0], list.points()[list.size - 1], center]
  prove ends[0] == outer[0]
    and ends[1] == outer[survivors.size - 1]
    and ends[2] == outer[survivors.size]
  cover.covers_through(outer, thinned, list.points())
  prove covers(outer, list.posts(center))
  prove every place, point in points { is_within(point, outer) } by {
    if not list.has_place(place) { cover.within_through(point, list.posts(center), outer) }
  }
}

// A point that's taken off a list leaves a hole, and only a post's loss spoils the list.
pub proof fn taken_out(list: Shortlist, points: [Point], center: Point, number: Int) {
  require list.is_of(points, center), 0 <= number < list.size

  spec rest = list.without(number)
  spec holed = points.with_item_at(list.place_of(number), center)
  claim rest.is_of(holed, center)
  claim if list.holds(points, center) and not list.is_post(number) { rest.holds(holed, center) }

  prove every other in 0..list.size {
    other == number or rest.points()[other] == list.points()[other]
  }

  if list.holds(points, center) and not list.is_post(number) {
    unfold list.holds(points, center)
    unfold rest.holds(holed, center)
    prove rest.posts(center) == list.posts(center)
    cover.covers_itself(list.posts(center))
  }
}

spec fn Source.has_offsets(self, offsets: [Packed]) -> Bool {
  packed.can_anchor(@anchor)
    and offsets.size == max_stretch
    and @points.size == max_stretch
    and every place in 0..max_stretch { @has_at(place, offsets[place]) }
}

// Each block has a post, and only the anchor comes before the first post or after the last.
spec fn Source.has_posts(self, posts: Posts) -> Bool {
  (first, last) = (Int(posts[0]), Int(posts[block_count + 1]))
  @points.size == max_stretch
    and (every post in posts { post < max_stretch })
    and (every block in 0..block_count { posts[block + 1] / block_size == block })
    and @points[first] != @anchor
    and @points[last] != @anchor
    and every place in 0..max_stretch { first <= place <= last or @points[place] == @anchor }
}

spec fn Source.at_posts(self, posts: Posts) -> [Point] {
  opaque

  claim result.size == block_count + 3 and result[block_count + 2] == @anchor
  claim every k, post in posts { post >= @points.size or result[k] == @points[post] }

  posts.map(post => @points.get(post) else @anchor) + [@anchor]
}

// Whether the places that were chosen before `end` include the posts and what those don't cover.
spec fn Source.is_listed_up_to(self, posts: Posts, chosen: [Int], end: Int) -> Bool {
  opaque

  0 <= end <= @points.size
    and is_choice(chosen, end)
    and (every place in chosen { @points[place] != @anchor })
    and (every post in posts { post >= end or @points[post] == @anchor or chosen.has(post) })
    and every place in 0..end {
      chosen.has(place) or is_within(@points[place], @at_posts(posts))
    }
}

spec fn entry_for(posts: Posts, place: Int) -> Int {
  if posts.get(place / block_size + 1) is some(post) and post == place {
    place + post_flag
  } else {
    place
  }
}

// The chosen points are at the bench's start, and the offsets beyond them are untouched.
spec fn Bench.has_gathered(self, all: [Packed], posts: Posts, chosen: [Int]) -> Bool {
  all.size == max_stretch
    and chosen.size <= max_stretch
    and (every k, place in chosen {
      0 <= place < max_stretch
        and @offsets[k] == all[place]
        and @places[k] == entry_for(posts, place)
    })
    and every place in 0..max_stretch {
      first_start + place < chosen.size + lanes or @offsets[first_start + place] == all[place]
    }
}

proof fn listed_is_behind(source: Source, posts: Posts, chosen: [Int], end: Int) {
  require source.has_posts(posts), source.is_listed_up_to(posts, chosen, end)
  claim chosen.size <= end and chosen.size <= posts[block_count + 1] + 1

  choice_is_short(chosen, end)
  choice_is_short(chosen, posts[block_count + 1] + 1)
}

proof fn listed_has_ends(source: Source, posts: Posts, chosen: [Int]) {
  require source.has_posts(posts), source.is_listed_up_to(posts, chosen, max_stretch)
  claim chosen.size > 0
    and chosen[0] == posts[0]
    and chosen[chosen.size - 1] == posts[block_count + 1]
}

spec fn Cover.has(self, offset: Packed) -> Bool {
  opaque

  every side in 0..4 { packed.exact_dot(offset, @normals[side]) <= @limits[side] }
}

spec fn is_normal(normal: Packed, start: Packed, end: Packed) -> Bool {
  x_of(normal) == Int(y_of(end)) - y_of(start) and y_of(normal) == Int(x_of(start)) - x_of(end)
}

// Whether the cover's sides go from the anchor through a, b and c, or else it covers nothing.
spec fn Cover.is_under(self, a: Packed, b: Packed, c: Packed) -> Bool {
  (early, late) = (exact_cross(a, b), exact_cross(b, c))
  is_normal(@normals[0], 0, a)
    and is_normal(@normals[1], a, b)
    and is_normal(@normals[2], b, c)
    and is_normal(@normals[3], c, 0)
    and @limits[0] == if early > 0 and late > 0 { 0 } else { i32.min_value() }
    and @limits[1] == early
    and @limits[2] == late
    and @limits[3] == 0
}

proof fn covered_is_within(
  under: Cover,
  anchor: Point,
  points: [Point; 4],
  offsets: [Packed; 4],
  outer: [Point],
) {
  require every k in 0..4 { is_offset(offsets[k], points[k], anchor) }
  require under.is_under(offsets[0], offsets[1], offsets[2]), under.has(offsets[3])
  require is_within(anchor, outer), every k in 0..3 { is_within(points[k], outer) }
  claim is_within(points[3], outer)

  (a, b, c, point) = (points[0], points[1], points[2], points[3])
  unfold under.has(offsets[3])
  cross_is_small(offsets[3], offsets[0])
  prove packed.exact_dot(offsets[3], under.normals[0]) == exact_cross(offsets[3], offsets[0])
  prove turn(anchor, a, b) == exact_cross(offsets[0], offsets[1])
  prove turn(anchor, b, c) == exact_cross(offsets[1], offsets[2])
  prove turn(anchor, a, point) == -packed.exact_dot(offsets[3], under.normals[0])
  prove turn(a, b, point) == under.limits[1] - packed.exact_dot(offsets[3], under.normals[1])
  prove turn(b, c, point) == under.limits[2] - packed.exact_dot(offsets[3], under.normals[2])
  prove turn(c, anchor, point) == -packed.exact_dot(offsets[3], under.normals[3])
  prove turn(b, anchor, point) == -turn(anchor, b, point)
  if turn(b, anchor, point) >= 0 {
    cover.within_triangle(point, anchor, a, b, outer)
  } else {
    cover.within_triangle(point, anchor, b, c, outer)
  }
}

proof fn list_one_row(
  source: Source,
  all: [Packed],
  posts: Posts,
  chosen: [Int],
  under: Cover,
  forced: u64,
  block: Int,
  row: Int,
  keep: u16,
) {
  spec at = block * block_size + row * lanes

  require source.has_offsets(all),
    source.has_posts(posts),
    0 <= block < block_count,
    0 <= row < block_rows
  require source.is_listed_up_to(posts, chosen, at)
  require under.is_under(all[posts[block]], all[posts[block + 1]], all[posts[block + 2]])
    or under.is_under(all[posts[block + 2]], all[posts[block + 1]], all[posts[block]])
  require every post in posts {
    post / block_size != block or has_bit(forced, post % block_size)
  }

  require every k in 0..lanes {
    has_bit(keep, k)
      == (all[at + k] != 0
        and (has_bit(u16.wrap(forced >> (row * lanes)), k) or not under.has(all[at + k])))
  }

  claim source.is_listed_up_to(posts, chosen + set_lanes(keep, at), at + lanes)

  (more, outer) = (chosen + set_lanes(keep, at), source.at_posts(posts))
  unfold source.is_listed_up_to(posts, more, at + lanes)
  choose_more(chosen, keep, at, max_stretch)
  prove is_within(outer[block_count + 2], outer)
  prove every k in 0..lanes {
    has_bit(u16.wrap(forced >> (row * lanes)), k) == has_bit(forced, row * lanes + k)
  }

  prove every place in at..at + lanes {
    (all[place] == 0) == (source.points[place] == source.anchor)
  }

  prove every place in at..at + lanes {
    more.has(place)
      == (all[place] != 0 and (has_bit(forced, place % block_size) or not under.has(all[place])))
  } by {
    prove more.has(place) == has_bit(keep, place - at)
  }

  prove every place in at..at + lanes {
    if under.has(all[place]) { is_within(source.points[place], outer) }
  } by {
    (a, b, c) = (posts[block], posts[block + 1], posts[block + 2])
    prove is_within(outer[block], outer)
      and is_within(outer[block + 1], outer)
      and is_within(outer[block + 2], outer)
    if under.is_under(all[a], all[b], all[c]) {
      covered_is_within(
        under,
        source.anchor,
        [source.points[a], source.points[b], source.points[c], source.points[place]],
        [all[a], all[b], all[c], all[place]],
        outer,
      )
    } else {
      covered_is_within(
        under,
        source.anchor,
        [source.points[c], source.points[b], source.points[a], source.points[place]],
        [all[c], all[b], all[a], all[place]],
        outer,
      )
    }
  }
}

spec fn Shortlist.all_places(self) -> [Int] {
  opaque

  claim result.size == @size and every number in 0..@size { result[number] == @place_of(number) }

  range_list(0, @size).map(number => @place_of(number))
}

// What `list_uncovered` makes.
spec fn Shortlist.is_made_from(self, source: Source, posts: Posts) -> Bool {
  @anchor == source.anchor
    and @is_tidy()
    and source.is_listed_up_to(posts, @all_places(), max_stretch)
    and every number in 0..@size {
      source.has_at(@place_of(number), @offsets[number])
        and @is_post(number)
          == (number == 0
            or number == @size - 1
            or entry_for(posts, @place_of(number)) >= post_flag)
    }
}

proof fn copied_list_is_right(
  list: Shortlist,
  source: Source,
  all: [Packed],
  posts: Posts,
  chosen: [Int],
) {
  require source.has_offsets(all), source.is_listed_up_to(posts, chosen, max_stretch)
  require list.size == chosen.size, list.anchor == source.anchor, list.ends_with_zeros()
  require every k, place in chosen {
    0 <= place < max_stretch
      and list.offsets[k] == all[place]
      and list.places[k]
        == u16(entry_for(posts, place)) | if k == 0 or k == list.size - 1 { post_flag } else { 0 }
  }

  claim list.is_made_from(source, posts)

  prove every k, place in chosen { list.place_of(k) == place }
}

proof fn new_list_holds(list: Shortlist, points: [Point], center: Point, posts: Posts) {
  spec source = source_of(points, list.anchor, center)

  require source.has_posts(posts), list.is_made_from(source, posts)
  require is_within(list.anchor, [points[posts[0]], points[posts[block_count + 1]], center])

  claim list.is_of(points, center) and list.holds(points, center)

  (chosen, outer) = (list.all_places(), list.posts(center))
  listed_has_ends(source, posts, chosen)
  prove every number, place in chosen {
    list.has(number)
      and list.points()[number] == source.points[place]
      and source.points[place] == points[place]
      and points[place] != center
  }

  ends = [points[posts[0]], points[posts[block_count + 1]], center]
  cover.within_through(list.anchor, ends, outer)
  prove every k in 0..block_count + 3 { is_within(source.at_posts(posts)[k], outer) } by {
    if 0 < k <= block_count and source.points[posts[k]] != list.anchor {
      prove chosen.has(posts[k])
      if chosen.find(posts[k]) is some(number) { prove outer[number] == source.at_posts(posts)[k] }
    }
  }

  prove every place, point in points { list.has_place(place) or is_within(point, outer) } by {
    if not chosen.has(place) {
      cover.within_through(source.points[place], source.at_posts(posts), outer)
    }
  }
}
