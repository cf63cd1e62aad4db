// The dropper, its route, and the mark that shows where a seed would land.
import browser
import ../rules/point { Point }
import ../rules/route { Route }
import ../rules/seed { Seed }
import ./tools { Pen, circle, fill, glow, ink, polygon, shape, stroke, tint, white }

// The route is brightest for this many ticks ahead of the dropper, with a bead at each step.
const look_ahead = 210
const bead_step = 6

// The outline under the dropper is the size that the crystal would be after this many ticks.
const preview_ticks = 62.0

// Where the dropper is at a time that may be between two ticks.
pub fn position(route: Route, time: F64) -> Point {
  tick = time.floor().to_int_clamped()
  route.point_at(tick).toward(route.point_at(tick + 1), time - time.floor())
}

pub fn paint_route(pen: Pen, route: Route, clock: Int) {
  stroke(pen, polygon(route.points), "rgb(170 205 255 / 0.28)", 0.26)
  for tick in clock.round_up(bead_step)..clock + look_ahead by bead_step {
    nearness = 1.0 - F64(tick - clock) / F64(look_ahead)
    fill(pen, circle(route.point_at(tick), 0.2 + 0.22 * nearness), white(0.9 * nearness))
  }
}

pub fn paint_aim(pen: Pen, seed: Seed, spot: Point) {
  preview = polygon(shape(seed, spot, preview_ticks))
  fill(pen, preview, tint(seed.mineral, 60.0, 0.14))
  stroke(pen, preview, ink(0.4), 0.7)
  stroke(pen, preview, tint(seed.mineral, 76.0), 0.3)
  fill(pen, circle(spot, 0.55), white(1.0))
}

// The dropper leans back from the way that it's going, with the seed in a drop at its tip.
pub fn paint_dropper(pen: Pen, seed: Seed, route: Route, time: F64) {
  spot = position(route, time)
  drift = position(route, time + 10.0) - position(route, time - 10.0)
  pen.save()
  pen.translate(spot.x, spot.y - 2.2)
  pen.rotate(0.45 - drift.x * 0.02)
  pen.scale(0.8, 0.8)
  paint_pipette(pen, seed)
  glow(pen, Point {}, 3.6, tint(seed.mineral, 65.0, 0.7), tint(seed.mineral, 65.0, 0.0))
  fill(pen, circle(Point {}, 1.15), tint(seed.mineral, 66.0))
  fill(pen, circle(Point { x: -0.4, y: -0.3 }, 0.35), white(0.9))
  pen.restore()
}

// It's drawn upright, with its tip at the origin.
fn paint_pipette(pen: Pen, seed: Seed) {
  tube = Path2D("M-.4 -.6 L-.55 -3 L-1.35 -5.2 V-11 H1.35 V-5.2 L.55 -3 L.4 -.6 Z")
  stroke(pen, tube, ink(0.45), 0.8)
  fill(pen, tube, "rgb(200 225 255 / 0.25)")
  fill(
    pen,
    Path2D("M-.2 -.6 L-.3 -3.1 L-.95 -5.3 V-8 H.95 V-5.3 L.3 -3.1 L.2 -.6 Z"),
    tint(seed.mineral, 58.0, 0.9),
  )
  stroke(pen, tube, white(0.85), 0.22)
  stroke(pen, Path2D("M-.7 -5.8 V-10"), white(0.7), 0.25)

  bulb = Path2D(
    "M-1.5 -12 C-1.5 -13.5 -2.3 -14 -2.3 -15.6 A2.3 2.3 0 0 1 2.3 -15.6 C2.3 -14 1.5 -13.5 1.5 -12 Z"
  )
  stroke(pen, bulb, ink(0.45), 0.6)
  fill(pen, bulb, "#e9dfcb")
  stroke(pen, Path2D("M-1.3 -15.4 Q-1.3 -16.8 -.2 -17"), white(1.0), 0.45)
  fill(pen, Path2D("M-1.9 -12.2 H1.9 V-10.8 H-1.9 Z"), "#c39a4e")
}
