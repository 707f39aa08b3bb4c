// Times a logo tool's batch: twelve dusty logos and 20,000 small outlines. Only the package's calls
// are timed. The digest covers every layer, hull and rectangle, so two builds can be compared.

import outline { Point, Rectangle }
import random
import ./artwork { Logo }

const scan_page = 3000
const traced_page = 1_200_000
const traced_size = 2_000_000
const layers = 40
const small_page = 2000
const small_count = 20_000

type Tally { time: Duration = 0s, digest: u64 = 0 }

fn Tally.mix(edit self, number: Int) { @digest = (@digest ^ u64.wrap(number)) *% 0x100_0000_01b3 }

fn Tally.add_answers(edit self, corners: [Point], frame: Rectangle) {
  for corner in corners { @mix(Int(corner.x) * (1 << 31) + corner.y) }
  for number in [frame.direction.x, frame.direction.y] { @mix(number) }
  for side in [frame.along.low, frame.along.high, frame.across.low, frame.across.high] {
    @mix(Int(side))
  }
}

fn frame_of(edit corners: [Point]) -> Rectangle {
  outline.tightest_rectangle(edit corners) else panic("every drawing has points")
}

fn in_ms(time: Duration) -> Text {
  "{(time.float_seconds() * 1000.0).to_fixed(1)} ms".pad_start(11)
}

fn Tally.clean_and_frame(edit self, title: Str, take points: List<Point>) {
  start = Clock.monotonic()
  specks = outline.peel(edit points, layers)
  peeled_at = Clock.monotonic()
  edit logo = points[specks..]
  corners = outline.hull(edit logo)
  frame = frame_of(edit logo[..corners])
  end = Clock.monotonic()

  @time += end - start
  @add_answers(points[..specks + corners], frame)
  times = "{in_ms(peeled_at - start)} to peel{in_ms(end - peeled_at)} to frame"
  Console.print("{title.pad_end(24)}{times}  ({points.size} points, {specks} peeled)")
}

fn Tally.frame_small(edit self, take outlines: List<List<Point>>) {
  var answers = List<(Size, Rectangle)>()
  answers.reserve(outlines.size)
  start = Clock.monotonic()
  for edit points in outlines {
    corners = outline.hull(edit points)
    answers.push((corners, frame_of(edit points[..corners])))
  }

  time = Clock.monotonic() - start
  @time += time
  for at, (corners, frame) in answers { @add_answers(outlines[at][..corners], frame) }
  Console.print("{"small outlines".pad_end(24)}{in_ms(time)}")
}

fn main() {
  var rng = random.new(1), tally = Tally {}
  for logo in Logo.all {
    var points = logo.on_page(scan_page, edit rng).scan()
    points.append(artwork.dust(scan_page, edit rng))
    tally.clean_and_frame("scanned {logo.title}", points)
  }

  for logo in Logo.all {
    var points = logo.on_page(traced_page, edit rng).trace(traced_size)
    points.append(artwork.dust(traced_page, edit rng))
    tally.clean_and_frame("traced {logo.title}", points)
  }

  var outlines = List<List<Point>>()
  for _ in 0..small_count {
    outlines.push(artwork.small_drawing(small_page, edit rng).trace(rng.between(50, 2000)))
  }

  tally.frame_small(outlines)
  Console.print("{"in all".pad_end(24)}{in_ms(tally.time)}  (digest {tally.digest.hex(16)})")
}
