// Checks the answers and the time for cleaning large scans. test/optimized.sh runs it.

import outline { Cleaned, Point }
import random
import ../../bench/artwork { Logo }
import ../../bench/awkward { Awkward }
import ../../bench/coordinates { point_at }
import ../../bench/dust { Dust }
import ../../bench/stopwatch
import ../support/textbook { Mismatch, check_cleaning }

// Each timed call takes about a second at most, and would take minutes or hours in quadratic time.
const time_limit = 5s
const timed_size = 1_000_000
const widest_gap = 4_294_967_295

fn timed_clean(input: Str, edit points: [Point], gap: Int, speck_size: Int) -> Cleaned {
  stopwatch.hold_to(time_limit, input, () => outline.clean(edit points, gap, speck_size))
}

// Checks some points both as they're given and shuffled.
fn expect_cleaned(
  input: Str,
  given: [Point],
  gap: Int,
  speck_size: Int,
  specks: Size,
  corners: [Point],
) {
  var rng = random.new(1)
  for is_shuffled in [false, true] {
    var points = copy given
    if is_shuffled { rng.shuffle(edit points) }
    found = timed_clean(input, edit points, gap, speck_size)
    if found.specks != specks { fail Mismatch { input, what: "the specks" } }
    if points[specks..][..found.corners] != corners { fail Mismatch { input, what: "the hull" } }
  }
}

fn check_large_scan() {
  var scan = List.filled_by(5_000_000, k => point_at(k % 2500, k / 2500))
  for k in 0..200 {
    for j in 0..9 {
      scan.push(point_at(13 * k - 50 + j % 3, -20 - 7 * (k % 9) + j / 3))
    }
  }

  var corners = [point_at(0, 0), point_at(2499, 0), point_at(2499, 1999), point_at(0, 1999)]
  expect_cleaned("a large scan", scan, 1, 9, 1800, corners)

  frame = outline.tightest_rectangle(edit corners) else panic("it has corners")
  if (frame.tilt(), frame.width(), frame.height()) != (0.0, 2499.0, 1999.0) {
    fail Mismatch { input: "a large scan", what: "the rectangle" }
  }
}

fn check_awkward_input() {
  line = List.filled_by(1_000_000, k => point_at(2 * k, 0))
  expect_cleaned("a dotted line", line, 1, 1000, line.size, [])
  for gap in [2, widest_gap] {
    expect_cleaned("a joined line", line, gap, 1000, 0, [point_at(0, 0), point_at(1_999_998, 0)])
  }

  expect_cleaned("copies", List.filled(1_000_000, point_at(7, 7)), 0, 1000, 1_000_000, [])

  for input in Dust.all {
    var points = input.points(timed_size)
    found = timed_clean(input.title, edit points, input.gap, 1000)
    if found.specks != if input.is_artwork { 0 } else { timed_size } {
      fail Mismatch { input: input.title, what: "the specks" }
    }
  }

  for input in Awkward.all {
    var points = input.points(timed_size)
    for gap in [0, 300, 1_000_000, widest_gap] {
      _ = timed_clean(input.name, edit points, gap, 1000)
    }
  }
}

// This has more points than a round can judge, and every piece runs on into the next round. The
// lines at odd x are specks, and the others have one point more.
fn check_rounds() {
  lines = 13_001
  var points = List.filled_by(1000 * lines, k => point_at(3 * (k % lines), k / lines))
  for k in 0..lines by 2 { points.push(point_at(3 * k, 1000)) }

  found = outline.clean(edit points, 1, 1000)
  if found != Cleaned { specks: lines / 2 * 1000, corners: 4 }
      or points[..found.specks].any(point => point.x % 2 == 0) {
    fail Mismatch { input: "two rounds", what: "the specks" }
  }
}

fn check_against_flood_fill() {
  var rng = random.new(4)
  for logo in Logo.all {
    dust = artwork.dust(800, edit rng)
    scan = logo.on_page(800, edit rng).scan() + dust
    check_cleaning(logo.title, scan, 1, 9, dust.first_items(100))
  }

  // Noise of about this density has pieces of every size. There's more room above 131,072 points.
  for (gap, page, size) in [
    (1, 520, 131_072),
    (1, 520, 131_073),
    (2, 1000, 160_000),
    (4, 1400, 99_000),
  ] {
    noise = List.filled_by(size + 100, _ => point_at(rng.below(page) - 99, rng.below(page) - 99))
    for speck_size in [7, 1000] {
      check_cleaning("noise with gap {gap}", noise[..size], gap, speck_size, noise[size..])
    }
  }
}

fn main() {
  check_large_scan()
  check_awkward_input()
  check_rounds()
  check_against_flood_fill()
}
