// Marks on the route that help the player: rings where the solution presses, and crosses where
// the seeds fell last time.
import browser
import ../rules/lattice
import ../rules/point { Point }
import ../rules/round { Drop }
import ../rules/session { Session }
import ./tools { Pen, circle, fill, ink, stroke, tint, white }

const ring_radius = 2.8

// A second ring starts to close on the next hint this many ticks before it's due.
const countdown_ticks = 75.0

pub fn paint_hints(pen: Pen, session: Session) {
  setup = session.puzzle.setup
  next = session.round.drops.size
  for i, tick in session.puzzle.solution {
    if i < next { continue }
    spot = setup.route.point_at(tick)
    mineral = setup.seeds[i].mineral
    fill(pen, circle(spot, ring_radius), ink(0.6))
    stroke(pen, circle(spot, ring_radius), tint(mineral, 70.0), if i == next { 0.5 } else { 0.25 })
    paint_number(pen, i + 1, spot)

    remaining =
      (F64(tick) - session.dropper_time()).floor_mod(F64(setup.route.lap())) / countdown_ticks
    if i == next and remaining < 1.0 {
      stroke(
        pen,
        circle(spot, ring_radius + 9.0 * remaining),
        tint(mineral, 75.0, 1.0 - remaining),
        0.35,
      )
    }
  }
}

// Some browsers won't draw very small fonts, so this draws a large one and scales it down.
fn paint_number(pen: Pen, number: Int, spot: Point) {
  pen.save()
  pen.translate(spot.x, spot.y)
  pen.scale(0.1, 0.1)
  pen.font = "600 32px system-ui, sans-serif"
  pen.text_align = :center
  pen.fill_style = white(0.95)
  pen.fill_text("{number}", 0, 11)
  pen.restore()
}

pub fn paint_crosses(pen: Pen, crosses: Map<Int, Drop>) {
  for _, drop in crosses {
    Point { x, y } = lattice.center(drop.cell)
    cross = Path2D("M{x - 1.0} {y - 1.0} l2 2 m0 -2 l-2 2")
    stroke(pen, cross, ink(0.5), 0.9)
    stroke(pen, cross, tint(drop.seed.mineral, 72.0), 0.4)
  }
}
