// The glass, and the liquid in it.
import browser
import math { tau }
import ../rules/lattice
import ../rules/point { Point }
import ./tools { Pen, circle, glow, ink, stroke, white }

// The glass overlaps the last ring of cells, whose edge is ragged.
pub const radius = F64(lattice.radius) - 1.0
const glass_width = 3.2

// `seconds` moves the light that plays over the liquid.
pub fn paint_liquid(pen: Pen, seconds: F64) {
  glow(pen, Point {}, radius + 0.5, "#16304d", "#0a1428")
  for i in 0..3 {
    turn = F64(i) * tau / 3.0 + seconds * (0.07 + 0.03 * F64(i))
    glow(pen, Point.polar(24.0, turn), 35.0, "rgb(90 170 220 / 0.09)", "rgb(90 170 220 / 0)")
  }
}

pub fn paint_glass(pen: Pen) {
  middle = radius + glass_width / 2.0
  sheen = pen.create_linear_gradient(-radius, -radius, radius, radius)
  sheen.add_color_stop(0.1, "#6f8db0")
  sheen.add_color_stop(0.4, "#22334f")
  sheen.add_color_stop(0.65, "#18243b")
  sheen.add_color_stop(0.9, "#415a7d")
  pen.stroke_style = sheen
  pen.line_width = glass_width
  pen.stroke(circle(Point {}, middle))

  stroke(pen, circle(Point {}, radius - 0.4), ink(0.3), 0.8)
  stroke(pen, circle(Point {}, radius), white(0.4), 0.2)
  stroke(pen, circle(Point {}, radius + glass_width), white(0.25), 0.25)
  paint_graduations(pen)
  stroke(pen, arc(middle + 0.6, 0.57, 0.66), white(0.6), 0.6)
  stroke(pen, arc(middle + 0.6, 0.675, 0.685), white(0.6), 0.6)
  stroke(pen, arc(middle + 0.6, 0.09, 0.15), white(0.22), 0.5)
}

fn paint_graduations(pen: Pen) {
  marks = Path2D()
  for i in 0..72 {
    angle = tau * F64(i) / 72.0
    from = Point.polar(radius + 0.3, angle)
    to = Point.polar(radius + (if i % 6 == 0 { 1.7 } else { 0.9 }), angle)
    marks.move_to(from.x, from.y)
    marks.line_to(to.x, to.y)
  }

  stroke(pen, marks, white(0.3), 0.14)
}

// The ends are fractions of a turn, clockwise from the east.
fn arc(distance: F64, from: F64, to: F64) -> Path2D {
  path = Path2D()
  path.arc(0, 0, distance, from * tau, to * tau)
  path
}
