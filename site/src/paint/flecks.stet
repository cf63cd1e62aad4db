// A fleck has its mineral's shape as well as its color, for those who can't tell the colors apart.
import browser
import math { tau }
import ../rules/flask { Flask }
import ../rules/lattice
import ../rules/point { Point }
import ../rules/puzzle { Fleck }
import ../rules/seed { Mineral }
import ./tools { Pen, circle, fill, glow, ink, polygon, shape, stroke, tint, white }

// `seconds` makes them twinkle.
pub fn paint_flecks(pen: Pen, flecks: [Fleck], flask: Flask, seconds: F64) {
  for fleck in flecks {
    center = lattice.center(fleck.cell)
    twinkle = (seconds * 2.2 + F64(fleck.cell)).sin()
    match fleck.fate_in(flask) {
      :afloat => paint_afloat(pen, fleck.mineral, center, twinkle)
      :caught => paint_caught(pen, fleck.mineral, center, twinkle)
      :lost => paint_lost(pen, fleck.mineral, center)
    }
  }
}

fn paint_afloat(pen: Pen, mineral: Mineral, center: Point, twinkle: F64) {
  glow(pen, center, 4.6 + 0.6 * twinkle, tint(mineral, 60.0, 0.5), tint(mineral, 60.0, 0.0))
  gem = gem_at(mineral, center, 18.0)
  fill(pen, gem, tint(mineral, 60.0))
  stroke(pen, gem, tint(mineral, 88.0), 0.28)
}

// A caught fleck turns into a star.
fn paint_caught(pen: Pen, mineral: Mineral, center: Point, twinkle: F64) {
  glow(pen, center, 3.8, tint(mineral, 92.0, 0.7), tint(mineral, 80.0, 0.0))
  fill(pen, star(center, 1.5, 0.125), white(0.7))
  fill(pen, star(center, 2.9 + 0.4 * twinkle, 0.0), white(1.0))
}

// A lost one is left in a dark bubble.
fn paint_lost(pen: Pen, mineral: Mineral, center: Point) {
  bubble = circle(center, 2.4)
  fill(pen, bubble, ink(0.85))
  stroke(pen, bubble, white(0.35), 0.15)
  fill(pen, gem_at(mineral, center, 12.0), tint(mineral, 58.0))
}

fn gem_at(mineral: Mineral, center: Point, ticks: F64) -> Path2D {
  polygon(shape(mineral.emblem(), center, ticks))
}

// A star with four points, rotated by a fraction of a turn.
fn star(center: Point, reach: F64, turn: F64) -> Path2D {
  polygon(
    List.filled_by(
      8,
      i => center
        + Point.polar(if i % 2 == 0 { reach } else { reach * 0.2 }, tau * (turn + F64(i) / 8.0)),
    )
  )
}
