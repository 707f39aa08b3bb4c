// Cleans the specks from around a traced logo, finds its natural tilt and its clear space, and
// prints a picture of all that as SVG.

import markup
import outline { Point, Position }
import ./artwork

const speck_layers = 3
const clear_space = 28.0

fn main() {
  var points = artwork.trace_logo()
  var shapes = List<Html>()

  // With no picture to draw, this would be `outline.peel(edit points, speck_layers)`.
  specks = outline.peel_while(edit points, layer => {
    if shapes.size == speck_layers { return false }
    shapes.push(polygon("layer", positions(layer)))
    true
  })

  edit logo = points[specks..]
  corners = outline.hull(edit logo)
  frame =
    outline.tightest_rectangle(edit logo[..corners]) else panic("the logo outlasts its specks")

  shapes.push(polygon("clear-space", frame.corners(clear_space)))
  shapes.push(polygon("frame", frame.corners()))
  shapes.push(polygon("hull", positions(logo[..corners])))
  shapes.push(dots("logo", logo))
  shapes.push(dots("specks", points[..specks]))

  size = "{frame.width().to_fixed(0)} by {frame.height().to_fixed(0)}"
  caption = "{specks} points peeled, {corners} corners, {size}, tilted {frame.tilt().to_degrees().to_fixed(1)} degrees"
  Console.print(picture(shapes, caption).text())
}

fn positions(points: [Point]) -> List<Position> {
  points.map(point => Position { x: F64(point.x), y: F64(point.y) })
}

fn polygon(class: Str, corners: [Position]) -> Html {
  list = corners.map(corner => "{corner.x.to_fixed(1)},{corner.y.to_fixed(1)}").join(" ")
  "<polygon class='{class}' points='{list}'/>"
}

fn dots(class: Str, points: [Point]) -> Html {
  path = points.map(point => "M{point.x} {point.y}h0").join("")
  "<path class='{class}' d='{path}'/>"
}

const style: Html = embed "style.html"

// The shapes are flipped, since y points down in SVG.
fn picture(shapes: [Html], caption: Str) -> Html {
  """
    <svg xmlns="http://www.w3.org/2000/svg" viewBox="0 0 {artwork.width} {artwork.height + 40}">
    {style}
    <rect width="100%" height="100%"/>
    <g transform="matrix(1 0 0 -1 0 {artwork.height})">{shapes}</g>
    <text x="50%" y="{artwork.height + 20}">{caption}</text>
    </svg>
    """
}
