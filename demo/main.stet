// Cleans the specks from around a traced logo, finds its natural tilt and its clear space, and
// prints a picture of all that as SVG.

import markup
import outline { Cleaned, Point, Position }
import ./artwork

// The gap joins each of the tracer's dots to its neighbors, and no dust is larger than this size.
const gap = artwork.dot_spacing
const speck_size = 9
const clear_space = 28.0

fn main() {
  var points = artwork.trace_logo()
  marks = [artwork.pupil]
  Cleaned { specks, corners } = outline.clean(edit points, gap, speck_size, marks)

  edit logo = points[specks..]
  frame = outline.tightest_rectangle(edit logo[..corners]) else panic("the fish is no speck")

  var shapes = List<Html>()
  shapes.push(polygon("clear-space", frame.corners(clear_space)))
  shapes.push(polygon("frame", frame.corners()))
  shapes.push(polygon("hull", positions(logo[..corners])))
  shapes.push(dots("marks", marks))
  shapes.push(dots("logo", logo))
  shapes.push(dots("specks", points[..specks]))

  size = "{frame.width().to_fixed(0)} by {frame.height().to_fixed(0)}"
  caption = "{specks} points of dust, {corners} corners, {size}, tilted {frame.tilt().to_degrees().to_fixed(1)} degrees"
  Console.print(picture(shapes, caption).text())
}

fn positions(points: [Point]) -> List<Position> {
  points.map(point => Position { x: F64(point.x), y: F64(point.y) })
}

fn polygon(class: Str, corners: [Position]) -> Html {
  list = corners.map(corner => "{corner.x.to_fixed(1)},{corner.y.to_fixed(1)}").join(" ")
  "<polygon class='{class}' points='{list}'/>"
}

fn dots(class: Str, points: [Point]) -> Html {
  path = points.map(point => "M{point.x} {point.y}h0").join("")
  "<path class='{class}' d='{path}'/>"
}

const style: Html = embed "style.html"

// The shapes are flipped, since y points down in SVG.
fn picture(shapes: [Html], caption: Str) -> Html {
  """
    <svg xmlns="http://www.w3.org/2000/svg" viewBox="0 0 {artwork.width} {artwork.height + 40}">
    {style}
    <rect width="100%" height="100%"/>
    <g transform="matrix(1 0 0 -1 0 {artwork.height})">{shapes}</g>
    <text x="50%" y="{artwork.height + 20}">{caption}</text>
    </svg>
    """
}
