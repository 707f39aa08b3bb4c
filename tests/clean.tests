import random
import sim
import tasks
import ../outline { Cleaned, Point }
import ./plain
import ./samples { Step, block_pairs, high, low }

type Pairs = List<(i32, i32)>

const block_corners: Pairs = [(0, 0), (19, 0), (19, 9), (0, 9)]

// Cleans the points as they're given, and then shuffled a few times.
fn expect_cleaned(
  pairs: Pairs,
  gap: Int,
  size: Int,
  specks: Pairs,
  corners: Pairs,
  marks: Pairs = [],
) {
  var original = samples.points(pairs), rng = random.new(1)
  for _ in 0..4 {
    var points = copy original
    found = outline.clean(edit points, gap, size, samples.points(marks))
    expect found == Cleaned { specks: specks.size, corners: corners.size }
    expect plain.has_same_points(points[..found.specks], samples.points(specks))
    expect points[found.specks..][..found.corners] == samples.points(corners)
    expect plain.has_same_points(points, original)
    rng.shuffle(edit original)
  }
}

test "a speck's size counts equal points once" {
  singles: Pairs = [(-50, 3), (100, -7), (100, -7), (100, -7)]
  square: Pairs = [(40, 40), (40, 41), (41, 40), (41, 41)]
  scan = block_pairs() + singles + square
  expect_cleaned(scan, 1, 4, singles + square, block_corners)
  for size in [3, 1] {
    expect_cleaned(scan, 1, size, singles, [(0, 0), (19, 0), (41, 40), (41, 41), (40, 41), (0, 9)])
  }

  expect_cleaned(scan, 1, 0, [], [(-50, 3), (100, -7), (41, 41), (40, 41)])
}

test "a chain joins points to the artwork" {
  chain: Pairs = [(22, 12), (25, 15)]
  expect_cleaned(block_pairs() + chain, 3, 4, [], [(0, 0), (19, 0), (25, 15), (0, 9)])
  expect_cleaned(block_pairs() + chain, 2, 4, chain, block_corners)
}

test "a speck inside the artwork's hull is still a speck" {
  var scan: Pairs = [(10, 10)]
  for k in 0..20 {
    scan.extend([(i32(k), 0), (20, i32(k)), (i32(20 - k), 20), (0, i32(20 - k))])
  }

  expect_cleaned(scan, 1, 79, [(10, 10)], [(0, 0), (20, 0), (20, 20), (0, 20)])
  expect_cleaned(scan, 1, 80, scan, [])
}

test "a mark saves the piece that it touches" {
  full_stop: Pairs = [(24, 0), (24, 1), (25, 0), (25, 1)]
  scan = block_pairs() + full_stop + [(60, 60)]
  corners: Pairs = [(0, 0), (25, 0), (25, 1), (19, 9), (0, 9)]
  expect_cleaned(scan, 1, 4, [(60, 60)], corners, marks: [(26, 2)])
  expect_cleaned(scan, 1, 4, full_stop + [(60, 60)], block_corners, marks: [(27, 2)])
}

test "a mark saves every piece that it touches, but another mark doesn't extend its reach" {
  scan: Pairs = [(0, 0), (2, 0), (1, 3)]
  expect_cleaned(scan, 1, 4, [(1, 3)], [(0, 0), (2, 0)], marks: [(1, 0), (1, 1)])
}

test "with a gap of 0, a mark saves only the points that it's on" {
  var points = samples.points([(0, 0), (1, 0), (5, 5), (0, 0)])
  found = outline.clean(edit points, 0, 1, samples.points([(0, 0), (5, 5)]))
  expect found == Cleaned { specks: 1, corners: 2 }
  expect points == samples.points([(1, 0), (0, 0), (5, 5), (0, 0)])
}

test "peeling takes artwork, and cleaning doesn't" {
  scan = block_pairs() + [(-50, 4)]
  var points = samples.points(scan)
  expect outline.peel(edit points, 1) == 5
  expect points[..5] == samples.points([(-50, 4), (0, 0), (19, 0), (19, 9), (0, 9)])
  expect_cleaned(scan, 1, 1, [(-50, 4)], block_corners)
}

test "the last of a hundred marks counts" {
  marks = List.filled_by(100, k => (i32(990 - 10 * k), i32(0)))
  expect_cleaned([(0, 0), (5, 0)], 1, 1, [(5, 0)], [(0, 0)], marks)
}

test "only the widest gap joins the ends of the range" {
  ends: Pairs = [(low, low), (high, high)]
  expect_cleaned(ends, 4_294_967_294, 1, ends, [])
  expect_cleaned(ends, 4_294_967_295, 1, [], ends)
}

test "an empty array has no specks and no corners" {
  expect_cleaned([], 1, 4, [], [], marks: [(0, 0)])
}

test "a typed setting can be tested first" {
  for gap in [0, 4_294_967_295] { expect outline.Gap.of(gap) == gap }
  for gap in [-1, 4_294_967_296] { expect outline.Gap.of(gap) is none }
  for size in [0, 1000] { expect outline.SpeckSize.of(size) == size }
  for size in [-1, 1001] { expect outline.SpeckSize.of(size) is none }
}

test "a setting that's out of range is refused" {
  (gap, size, marks) = each((-1, 4, 0), (1 << 32, 4, 0), (1, -1, 0), (1, 1001, 0), (1, 4, 101))
  sim.allow_panics(1)
  expect tasks.isolated(() => {
    var points = samples.block()
    outline.clean(edit points, gap, size, List.filled(marks, Point { x: 0, y: 0 }))
  }) fails _
}

test "a dusty page is cleaned as the plain version says, and then stays clean" (
  gap: Step,
  size: Step,
  seed: Int,
) {
  (original, marks) = samples.dusty_page(gap, 60, seed)
  var points = copy original
  found = outline.clean(edit points, gap, size, marks)
  expect plain.has_same_points(points[..found.specks], plain.specks(original, gap, size, marks))
  expect plain.has_same_points(points, original)

  edit artwork = points[found.specks..]
  expect artwork[..found.corners] == plain.hull(artwork)
  expect outline.clean(edit artwork, gap, size, marks) == Cleaned { ..found, specks: 0 }
}
