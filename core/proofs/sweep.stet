// Why the boxes are inside their hull, and why sweeping their points aside keeps every corner.

part of sweep

// Where the sample's point k is from.
spec fn place_of(k: Int, stride: Int) -> Int {
  opaque

  claim if k >= 0 and stride > 0 { k * stride <= result < (k + 1) * stride }

  k * stride + Int(u64.wrap(k) *% 0x9e37_79b9_7f4a_7c15) * stride / (1 << 64)
}

// Whether each of a sample's points has a place of its own, in order.
spec fn has_strides(size: Int, stride: Int, sample_size: Int) -> Bool {
  every k in 0..sample_size {
    k <= place_of(k, stride) < size
      and every earlier in 0..k { place_of(earlier, stride) < place_of(k, stride) }
  }
}

spec fn is_sampled(item: Sampled, points: [Point], stride: Int, sample_size: Int) -> Bool {
  item.sample_number() < sample_size
    and points.get(place_of(item.sample_number(), stride)) == item.point()
}

// One column's box, which includes all its sides but the top.
spec data Bounds { first_x: Int, last_x: Int, bottom: Int, top: Int }

spec fn Boxes.box(self, column: Int) -> Bounds {
  require 0 <= column < column_count

  first_x = i32.wrap(@left) + (column << @shift)
  bottom = Int(i32.wrap(@bottoms[column]))
  Bounds { first_x, last_x: first_x + (1 << @shift) - 1, bottom, top: bottom + @sizes[column] }
}

spec fn is_inside(box: Bounds, corners: [Point]) -> Bool {
  opaque

  box.last_x <= i32.max_value() and box.top <= i32.max_value() and every point: Point {
    if box.first_x <= point.x <= box.last_x and box.bottom <= point.y < box.top {
      is_within(point, corners)
    }
  }
}

spec fn Boxes.column_of(self, x: i32) -> Int {
  claim 0 <= result < column_count

  min((u32.wrap(x) -% @left) >> @shift, column_count - 1)
}

spec fn Boxes.has(self, point: Point) -> Bool {
  column = @column_of(point.x)
  u32.wrap(point.y) -% @bottoms[column] < @sizes[column]
}

spec fn Boxes.are_inside(self, corners: [Point]) -> Bool {
  opaque

  every point: Point {
    if @has(point) { is_within(point, corners) }
  }
}

spec fn is_in_box(point: Point, low: Point, high: Point) -> Bool {
  low.x <= point.x <= high.x and low.y <= point.y <= high.y
}

spec fn Boxes.have_corners(self, low: Point, high: Point) -> Bool {
  @has(low)
    and @has(high)
    and @has(Point { x: low.x, y: high.y })
    and @has(Point { x: high.x, y: low.y })
}

// Whether the point is in an upright rectangle whose four corners are each in a box.
spec fn Boxes.surround(self, point: Point) -> Bool {
  opaque

  any low: Point {
    any high: Point { is_in_box(point, low, high) and @have_corners(low, high) }
  }
}

spec fn is_in_lanes(point: Point, lows: [i32; 16], highs: [i32; 16], pair: Int) -> Bool {
  0 <= pair < points_in_line
    and lows[2 * pair] <= point.x <= highs[2 * pair]
    and lows[2 * pair + 1] <= point.y <= highs[2 * pair + 1]
}

// The walk is at a corner that's left of x, and hasn't yet reached the rightmost one.
spec fn Border.is_before(self, corners: [Point], x: Int) -> Bool {
  0 < @right_at < corners.size
    and @corner_at < corners.size
    and corners[@corner_at].x <= x
    and corners[@corner_at].x < corners[@right_at].x
    and ((@step == 1 and @corner_at < @right_at)
      or (@step == corners.size - 1 and (@corner_at == 0 or @corner_at > @right_at)))
}

// Whether (x, y) is on or above an edge that goes right, or for :floor, on or below it.
spec fn is_rounded(x: Int, y: i32, rounding: Round, start: Point, end: Point) -> Bool {
  start.x <= x <= end.x
    and start.x < end.x
    and if rounding is :floor {
      turn(start, end, Point { x: i32(x), y }) <= 0
    } else {
      turn(start, end, Point { x: i32(x), y }) >= 0
    }
}

spec fn is_border(x: Int, y: i32, rounding: Round, edge: (Point, Point), corners: [Point]) -> Bool {
  corners.has(edge.0) and corners.has(edge.1) and is_rounded(x, y, rounding, edge.0, edge.1)
}

spec fn is_on_border(x: Int, y: i32, rounding: Round, corners: [Point]) -> Bool {
  any edge: (Point, Point) { is_border(x, y, rounding, edge, corners) }
}

proof fn between_edges(
  point: Point,
  bottom: i32,
  top: i32,
  lower: (Point, Point),
  upper: (Point, Point),
  corners: [Point],
) {
  require is_rounded(point.x, bottom, :ceiling, lower.0, lower.1),
    is_rounded(point.x, top, :floor, upper.0, upper.1)
  require bottom <= point.y <= top,
    corners.has(lower.0),
    corners.has(lower.1),
    corners.has(upper.0),
    corners.has(upper.1)
  claim is_within(point, corners)

  cover.within_edges(point, lower.0, lower.1, upper.1, upper.0, corners)
}

proof fn side_is_within(point: Point, bottom: i32, top: i32, corners: [Point]) {
  require is_on_border(point.x, bottom, :ceiling, corners),
    is_on_border(point.x, top, :floor, corners)
  require bottom <= point.y <= top
  claim is_within(point, corners)

  prove every lower: (Point, Point) {
    every upper: (Point, Point) {
      if is_border(point.x, bottom, :ceiling, lower, corners)
          and is_border(point.x, top, :floor, upper, corners) {
        is_within(point, corners)
      }
    }
  } by {
    between_edges(point, bottom, top, lower, upper, corners)
  }
}

proof fn between_borders(box: Bounds, corners: [Point], bottoms: (i32, i32), tops: (i32, i32)) {
  require is_on_border(box.first_x, bottoms.0, :ceiling, corners),
    is_on_border(box.last_x, bottoms.1, :ceiling, corners)
  require is_on_border(box.first_x, tops.0, :floor, corners),
    is_on_border(box.last_x, tops.1, :floor, corners)
  require box.bottom == max(bottoms.0, bottoms.1), box.top == min(tops.0, tops.1)
  claim is_inside(box, corners)

  prove every point: Point {
    if box.first_x <= point.x <= box.last_x and box.bottom <= point.y < box.top {
      is_within(point, corners)
    }
  } by {
    (left, right) =
      (Point { x: i32(box.first_x), y: point.y }, Point { x: i32(box.last_x), y: point.y })
    side_is_within(left, bottoms.0, tops.0, corners)
    side_is_within(right, bottoms.1, tops.1, corners)
  }
}

proof fn columns_are_inside(boxes: Boxes, corners: [Point]) {
  require every column in 0..column_count {
    boxes.sizes[column] == 0
      or (column < column_count - 1 and is_inside(boxes.box(column), corners))
  }

  claim boxes.are_inside(corners)
}

// The corner of an upright rectangle that's farthest outside a half-plane.
spec fn outermost(half: HalfPlane, low: Point, high: Point) -> Point {
  Point { x: if half.x > 0 { high.x } else { low.x }, y: if half.y > 0 { high.y } else { low.y } }
}

proof fn outermost_is_farthest(half: HalfPlane, point: Point, low: Point, high: Point) {
  require is_in_box(point, low, high)

  spec corner = outermost(half, low, high)
  claim half.excess(point) <= half.excess(corner)
  claim if half.x != 0 and half.y != 0 and point != corner {
    half.excess(point) < half.excess(corner)
  }
}

// A point that the boxes surround is in any half-plane that holds their hull. It's only on the edge
// of a slanted one if it's in a box itself.
proof fn surrounded_is_held(half: HalfPlane, point: Point, boxes: Boxes, corners: [Point]) {
  require boxes.surround(point), boxes.are_inside(corners), half.holds(corners)

  spec is_held = half.excess(point) < 0
    or (half.excess(point) == 0 and (half.x == 0 or half.y == 0 or boxes.has(point)))
  claim is_held

  prove every low: Point {
    every high: Point {
      if is_in_box(point, low, high) and boxes.have_corners(low, high) { is_held }
    }
  } by {
    outermost_is_farthest(half, point, low, high)
    prove boxes.has(outermost(half, low, high))
    unfold boxes.are_inside(corners)
  }
}

proof fn within_boxes(point: Point, boxes: Boxes, corners: [Point]) {
  require boxes.surround(point), boxes.are_inside(corners)
  claim is_within(point, corners)

  prove every half: HalfPlane {
    if half.holds(corners) { half.excess(point) <= 0 }
  }
}

// Has the same whole points as the half-plane, but is neither level nor upright.
spec fn slanted(half: HalfPlane) -> HalfPlane {
  opaque

  claim result.x != 0 and result.y != 0
  claim every point: Point { (result.excess(point) <= 0) == (half.excess(point) <= 0) }

  HalfPlane {
    x: half.x * (1 << 34) + 1,
    y: half.y * (1 << 34) + 1,
    limit: half.limit * (1 << 34) + (1 << 33),
  }
}

// The corner that's farthest out in a slanted direction can only be swept aside by being in a box,
// and those that are in one were kept.
proof fn corners_stay(
  points: [Point],
  original: [Point],
  kept: Int,
  corners: [Point],
  boxes: Boxes,
) {
  require 0 <= kept <= points.size,
    is_permutation(points, original),
    corners.size > 0,
    boxes.are_inside(corners)
  require every at in kept..points.size { boxes.surround(points[at]) }
  require every corner in corners {
    original.has(corner) and (not boxes.has(corner) or points[..kept].has(corner))
  }

  claim covers(points[..kept], points)

  prove every half: HalfPlane {
    if half.holds(points[..kept]) { half.holds(corners) }
  } by {
    tilted = slanted(half)
    top = corners[tilted.first_farthest(corners)]
    touching = HalfPlane { ..tilted, limit: tilted.limit + tilted.excess(top) }

    if not points[..kept].has(top) { surrounded_is_held(touching, top, boxes, corners) }
  }
}
