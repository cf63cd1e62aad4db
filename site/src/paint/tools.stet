// What all the painters share. They draw in the flask's own units, where a cell is 1 wide.
import browser
import math { tau }
import ../rules/point { Point }
import ../rules/seed { Mineral, Seed }

pub type Pen = CanvasRenderingContext2D

// From the middle of a canvas to its edge, which leaves room for the glass and the dropper.
pub const half_width = 67.0

// Wipes a square canvas, and gives a pen whose origin is in its middle.
pub fn fresh_pen(canvas: HTMLCanvasElement) -> Pen? {
  pen = try canvas.get_context("2d")
  middle = F64(canvas.width) / 2.0
  pen.set_transform(middle / half_width, 0, 0, middle / half_width, middle, middle)
  pen.clear_rect(-half_width, -half_width, 2.0 * half_width, 2.0 * half_width)
  pen.line_join = :round
  pen.line_cap = :round
  pen
}

// `lean` is how far the hue turns as the color gets lighter, since a gem's shadows are a different
// color from its lights. `lift` evens out hues that look darker or lighter than the others.
data Dye { hue: F64, saturation: F64, lean: F64, lift: F64 }

table dye(mineral: Mineral) -> Dye {
  :ruby     => Dye { hue: 350.0, saturation: 80.0, lean: 0.4, lift: 0.0 }
  :citrine  => Dye { hue: 40.0, saturation: 95.0, lean: 0.55, lift: 7.0 }
  :sapphire => Dye { hue: 212.0, saturation: 85.0, lean: -0.55, lift: 3.0 }
  :emerald  => Dye { hue: 158.0, saturation: 74.0, lean: -0.5, lift: -8.0 }
  :amethyst => Dye { hue: 272.0, saturation: 68.0, lean: 0.45, lift: 7.0 }
}

// A mineral's hue, saturation and lightness, in a shade from 0 for black to 100 for white.
pub fn hsl(mineral: Mineral, shade: F64) -> (F64, F64, F64) {
  Dye { hue, saturation, lean, lift } = dye(mineral)
  (hue + (shade - 50.0) * lean, saturation, shade + lift)
}

pub fn tint(mineral: Mineral, shade: F64, opacity: F64 = 1.0) -> Text {
  (hue, saturation, lightness) = hsl(mineral, shade)
  "hsl({hue} {saturation}% {lightness}% / {opacity})"
}

pub fn white(opacity: F64) -> Text { "rgb(255 255 255 / {opacity})" }

pub fn ink(opacity: F64) -> Text { "rgb(6 9 22 / {opacity})" }

pub fn circle(center: Point, radius: F64) -> Path2D {
  path = Path2D()
  path.arc(center.x, center.y, radius, 0, tau)
  path
}

pub fn polygon(points: [Point]) -> Path2D {
  path = Path2D()
  add_polygon(path, points)
  path
}

pub fn add_polygon(path: Path2D, points: [Point]) {
  for i, point in points {
    if i == 0 { path.move_to(point.x, point.y) } else { path.line_to(point.x, point.y) }
  }

  path.close_path()
}

pub fn fill(pen: Pen, path: Path2D, color: Str) {
  pen.fill_style = color
  pen.fill(path, :nonzero)
}

pub fn stroke(pen: Pen, path: Path2D, color: Str, width: F64) {
  pen.stroke_style = color
  pen.line_width = width
  pen.stroke(path)
}

// A soft disc that fades from one color in its middle to another at its edge.
pub fn glow(pen: Pen, center: Point, radius: F64, inner: Str, outer: Str) {
  gradient = pen.create_radial_gradient(center.x, center.y, 0, center.x, center.y, radius)
  gradient.add_color_stop(0, inner)
  gradient.add_color_stop(1, outer)
  pen.fill_style = gradient
  pen.fill(circle(center, radius), :nonzero)
}

// The corners of the crystal that a seed would be after so many ticks, with nothing in its way.
pub fn shape(seed: Seed, center: Point, ticks: F64) -> List<Point> {
  seed.corners().map(corner => center + seed.velocity(corner) * ticks)
}
