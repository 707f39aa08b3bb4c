// Stands in for a logo tool's scanner and tracer.

import math { tau }
import outline { Point }
import random { Rng }
import ./coordinates { nearest, whole }

// A closed curve, in a space where a logo reaches from about -1 to 1.
type Contour = ellipse(Oval) | petals(Oval, Int, F64) | crescent(F64) | polygon(List<(F64, F64)>)

data Oval { x: F64 = 0.0, y: F64 = 0.0, across: F64, up: F64 }

pub table Logo | title: Str {
  badge        | "badge"
  ringed_badge | "ringed badge"
  hotel        | "wordmark HOTEL"
  cocoa        | "wordmark COCOA"
  moon         | "moon emblem"
  flower       | "flower emblem"
}

// A logo's contours, and how it's laid on a page.
pub type Drawing { contours: List<Contour>, scale: F64, tilt: F64, page: F64 }

// The page is a little larger than the logo.
pub fn Logo.on_page(self, page: Int, edit rng: Rng) -> Drawing {
  Drawing {
    contours: @contours(),
    scale: 0.42 * F64(page),
    tilt: 0.3 * rng.float() - 0.15,
    page: F64(page),
  }
}

// A letter, a blob or a whole logo, of any size that fits the page.
pub fn small_drawing(page: Int, edit rng: Rng) -> Drawing {
  oval = Oval { across: 0.8, up: 0.3 + 0.5 * rng.float() }
  contours: List<Contour> = match rng.below(5) {
    0 => [:ellipse(oval)]
    1 | 2 => [:petals(oval, rng.between(2, 7), 0.25 * rng.float())]
    3 => letter("HOTELCA"[rng.below(7)], 0.0, 0.6)
    else => Logo.all[rng.below(Logo.all.size)].contours()
  }

  scale = (0.2 + 0.22 * rng.float()) * F64(page)
  Drawing { contours, scale, tilt: tau * rng.float(), page: F64(page) }
}

fn Logo.contours(self) -> List<Contour> {
  match self {
    :badge => [:ellipse(circle(1.0))]
    :ringed_badge => [:ellipse(circle(1.0)), :ellipse(circle(0.7)), :petals(circle(0.45), 5, 0.3)]
    :hotel => word("HOTEL")
    :cocoa => word("COCOA")
    :moon => [:crescent(0.6)]
    :flower => [:petals(Oval { across: 0.87, up: 0.8 }, 5, 0.15)]
  }
}

fn circle(radius: F64) -> Oval { Oval { across: radius, up: radius } }

fn word(text: Str) -> List<Contour> {
  var contours = List<Contour>()
  for at, name in text.bytes { contours.append(letter(name, 0.42 * F64(at - 2), 0.19)) }
  contours
}

fn letter(name: u8, x: F64, half_width: F64) -> List<Contour> {
  bowl = Oval { x, across: half_width, up: 0.7 }
  counter = Oval { x, across: 0.3 * half_width, up: 0.35 }
  if name == 'O' { return [:ellipse(bowl), :ellipse(counter)] }
  if name == 'C' {
    return [:petals(bowl, 2, 0.05), :ellipse(Oval { ..counter, x: x + 0.05 })]
  }

  // These are on a grid that goes from 0 to 8 each way.
  xs_and_ys: List<Int> = match name {
    'H' => [0, 0, 3, 0, 3, 3, 5, 3, 5, 0, 8, 0, 8, 8, 5, 8, 5, 5, 3, 5, 3, 8, 0, 8]
    'T' => [2, 0, 6, 0, 6, 6, 8, 6, 8, 8, 0, 8, 0, 6, 2, 6]
    'E' => [0, 0, 8, 0, 8, 2, 4, 2, 4, 3, 7, 3, 7, 5, 4, 5, 4, 6, 8, 6, 8, 8, 0, 8]
    'L' => [0, 0, 8, 0, 8, 2, 4, 2, 4, 8, 0, 8]
    else => [0, 0, 3, 0, 4, 2, 5, 0, 8, 0, 6, 8, 2, 8]
  }

  corners = xs_and_ys.chunks(2).map(pair => {
    (x + half_width * F64(pair[0] - 4) / 4.0, 0.7 * F64(pair[1] - 4) / 4.0)
  })

  [:polygon(corners)]
}

// Where a contour is after some part of one turn.
fn Contour.at(self, turn: F64) -> (F64, F64) {
  (cos, sin) = ((turn * tau).cos(), (turn * tau).sin())
  match self {
    :ellipse(oval) => (oval.x + oval.across * cos, oval.y + oval.up * sin)
    :petals(oval, count, depth) => {
      reach = 1.0 + depth * (F64(count) * turn * tau).cos()
      (oval.x + reach * oval.across * cos, oval.y + reach * oval.up * sin)
    }
    :crescent(thickness) => {
      reach = 1.0 - 0.5 * thickness * sin.abs() + 0.5 * thickness * sin
      (reach * (2.3 * cos).cos(), -reach * (2.3 * cos).sin())
    }
    :polygon(corners) => {
      sides = turn * F64(corners.size)
      side = whole(sides.floor())
      (start, end) = (corners[side % corners.size], corners[(side + 1) % corners.size])
      along = sides - F64(side)
      (start.0 + along * (end.0 - start.0), start.1 + along * (end.1 - start.1))
    }
  }
}

fn Drawing.at(self, contour: Contour, turn: F64) -> (F64, F64) {
  (x, y) = contour.at(turn)
  (cos, sin) = (@scale * @tilt.cos(), @scale * @tilt.sin())
  (0.5 * @page + x * cos - y * sin, 0.5 * @page + x * sin + y * cos)
}

// About this many points along the contours, in order.
pub fn Drawing.trace(self, size: Size) -> List<Point> {
  each_size = size / @contours.size
  var points = List<Point>()
  for contour in @contours {
    for k in 0..each_size {
      (x, y) = @at(contour, F64(k) / F64(each_size))
      points.push(nearest(x, y))
    }
  }

  points
}

// Every ink pixel, row by row.
pub fn Drawing.scan(self) -> List<Point> {
  steps = 3840
  var crossings = List.filled(whole(@page), List<Int>())
  for contour in @contours {
    for k in 0..steps {
      (x0, y0) = @at(contour, F64(k) / F64(steps))
      (x1, y1) = @at(contour, F64((k + 1) % steps) / F64(steps))
      for y in whole(min(y0, y1).ceil())..whole(max(y0, y1).ceil()) {
        crossings[y].push(whole((x0 + (x1 - x0) * (F64(y) - y0) / (y1 - y0)).ceil()))
      }
    }
  }

  var points = List<Point>()
  for y, row in crossings {
    for run in row.sorted().chunks(2) {
      for x in run[0]..run[1] { points.push(Point { x: i32(x), y: i32(y) }) }
    }
  }

  points
}

// A hundred specks of 1 to 9 neighboring points.
pub fn dust(page: Int, edit rng: Rng) -> List<Point> {
  var points = List<Point>()
  for _ in 0..100 {
    (x, y) = (rng.below(page - 2), rng.below(page - 2))
    for k in 0..1 + rng.below(9) { points.push(Point { x: i32(x + k % 3), y: i32(y + k / 3) }) }
  }

  points
}
