// Hulls that follow one another, for claims about peeling.

import ../point { Point }
import ./cover { covers, is_within }
import ./polygon { starts_with_hull }
import ./reorder
import ./rules { start_of }

// Whether the points start with layers of these sizes, each the hull of the points from there on.
pub spec fn starts_with_layers(points: [Point], sizes: [Int]) -> Bool {
  opaque

  claim if result {
    every size in sizes { size >= 0 }
  }

  sizes.sum() <= points.size and every k in 0..sizes.size {
    0 <= start_of(sizes, k) <= points.size
      and starts_with_hull(points[start_of(sizes, k)..], sizes[k])
  }
}

pub proof fn are_in_range(points: [Point], sizes: [Int]) {
  require starts_with_layers(points, sizes)
  claim 0 <= sizes.sum() <= points.size
}

pub proof fn layer_at(points: [Point], sizes: [Int], k: Int) {
  require starts_with_layers(points, sizes), 0 <= k < sizes.size

  spec start = start_of(sizes, k)
  claim 0 <= start and start + sizes[k] == start_of(sizes, k + 1) <= sizes.sum() <= points.size
  claim starts_with_hull(points[start..], sizes[k])
}

pub proof fn none_yet(points: [Point], sizes: [Int]) {
  require sizes.size == 0
  claim starts_with_layers(points, sizes)
}

pub proof fn one(points: [Point], size: Int) {
  require starts_with_hull(points, size)
  claim starts_with_layers(points, [size])
}

// What's under the layers can change, if it stays within the last of them or what was there.
pub proof fn stay(points: [Point], before: [Point], sizes: [Int]) {
  spec end = sizes.sum()
  spec last = start_of(sizes, max(sizes.size - 1, 0))

  require starts_with_layers(before, sizes), 0 <= last <= end <= min(points.size, before.size)
  require points[..end] == before[..end], sizes.size == 0 or covers(before[last..], points[end..])

  claim starts_with_layers(points, sizes)

  prove every k in 0..sizes.size {
    0 <= start_of(sizes, k) <= points.size
      and starts_with_hull(points[start_of(sizes, k)..], sizes[k])
  } by {
    start = start_of(sizes, k)
    layer = before[start..][..sizes[k]]

    cover.covers_through(layer, before[last..], points[end..])
  }
}

// More layers are peeled off what the first ones left.
pub proof fn follow(points: [Point], before: [Point], sizes: [Int], more: [Int]) {
  spec end = sizes.sum()

  require starts_with_layers(before, sizes), 0 <= end <= min(points.size, before.size)
  require points[..end] == before[..end], covers(before[end..], points[end..])
  require starts_with_layers(points[end..], more)

  claim starts_with_layers(points, sizes + more) and (sizes + more).sum() == end + more.sum()

  last = start_of(sizes, max(sizes.size - 1, 0))
  cover.covers_more(before[last..], before[end..], points[end..])
  stay(points, before, sizes)
}

// The same, where what was left has only been reordered.
pub proof fn follow_in_place(points: [Point], before: [Point], sizes: [Int], more: [Int]) {
  spec end = sizes.sum()

  require starts_with_layers(before, sizes), 0 <= end <= points.size, points.size == before.size
  require points[..end] == before[..end], is_permutation(points[end..], before[end..])
  require starts_with_layers(points[end..], more)

  claim starts_with_layers(points, sizes + more) and (sizes + more).sum() == end + more.sum()
  claim is_permutation(points, before)

  cover.covers_itself(before[end..])
}

pub proof fn keep_the_rules(points: [Point], sizes: [Int]) {
  require starts_with_layers(points, sizes)
  claim rules.Layers { sizes }.are_first_in(points)

  prove every k in 0..sizes.size { rules.is_layer(points, start_of(sizes, k), sizes[k]) } by {
    polygon.keeps_the_rules(points[start_of(sizes, k)..], sizes[k])
  }
}

// What someone who has been shown some of the layers can be told about those, and the next.
pub proof fn next_layer(points: [Point], sizes: [Int], count: Int) {
  require starts_with_layers(points, sizes), 0 <= count < sizes.size

  spec start = sizes[..count].sum()
  claim rules.Layers { sizes: sizes[..count] }.are_first_in(points)
  claim 0 <= start and start + sizes[count] == sizes[..count + 1].sum() <= points.size
  claim (sizes[count] == 0) == (start == points.size) and sizes[count] >= 0
  claim rules.is_hull(points[start..][..sizes[count]], points[start..])

  polygon.keeps_the_rules(points[start..], sizes[count])
}
