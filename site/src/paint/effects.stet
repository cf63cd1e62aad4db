// Flourishes that last a moment. Each is worked out from how long ago something happened, so they
// need no state of their own, and they stop when the game is paused.
import browser
import math { tau }
import ../rules/lattice
import ../rules/point { Point }
import ../rules/round { Drop }
import ../rules/session { Session }
import ./dish
import ./tools { Pen, circle, fill, ink, stroke, tint, white }

pub fn paint_effects(pen: Pen, session: Session) {
  pen.save()
  pen.clip(circle(Point {}, dish.radius), :nonzero)
  for drop in session.round.drops {
    if progress(session.dropper_time(), drop.tick, 70.0) is some(done) {
      if drop.is_wasted { paint_bounce(pen, drop, done) } else { paint_ripples(pen, drop, done) }
    }
  }

  for fleck in session.puzzle.flecks {
    arrival = session.round.flask.arrivals[fleck.cell] else continue
    done = progress(session.flask_time(), arrival.tick, 60.0) else continue
    if fleck.fate_in(session.round.flask) == :caught {
      paint_sparks(pen, lattice.center(fleck.cell), done)
    }
  }

  if session.ended_at is some(end) and progress(session.dropper_time(), end, 80.0) is some(done) {
    paint_gleam(pen, done)
  }

  pen.restore()
}

// How far through an effect is, from 0 to 1, or none before and after it.
fn progress(time: F64, start: Int, ticks: F64) -> F64? {
  done = (time - F64(start)) / ticks
  if 0.0 <= done < 1.0 { done } else { none }
}

fn eased(done: F64) -> F64 { 1.0 - (1.0 - done).powi(3) }

fn paint_ripples(pen: Pen, drop: Drop, done: F64) {
  for reach in [8.0, 13.0, 18.0] {
    ripple = circle(lattice.center(drop.cell), reach * eased(done))
    stroke(pen, ripple, tint(drop.seed.mineral, 82.0, 0.6 * (1.0 - done)), 0.3)
  }
}

// A wasted seed skips off the crystal that it hit.
fn paint_bounce(pen: Pen, drop: Drop, done: F64) {
  hop = Point { x: 12.0 * done, y: -9.0 * (1.0 - done) * (done * 1.5 * tau).sin().abs() }
  seed = circle(lattice.center(drop.cell) + hop, 1.2)
  stroke(pen, seed, ink(1.0 - done * done), 0.7)
  fill(pen, seed, tint(drop.seed.mineral, 66.0, 1.0 - done * done))
}

fn paint_sparks(pen: Pen, center: Point, done: F64) {
  for i in 0..8 {
    spark = center + Point.polar(2.0 + 6.0 * eased(done), tau * (F64(i) + 0.5) / 8.0)
    fill(pen, circle(spark, 0.5 * (1.0 - done)), white(1.0))
  }
}

// A band of light crosses the slab as it sets.
fn paint_gleam(pen: Pen, done: F64) {
  middle = (2.0 * done - 1.0) * dish.radius
  band = pen.create_linear_gradient(middle - 14.0, middle - 14.0, middle + 14.0, middle + 14.0)
  band.add_color_stop(0, white(0.0))
  band.add_color_stop(0.5, white(0.45))
  band.add_color_stop(1, white(0.0))
  pen.fill_style = band
  pen.fill(circle(Point {}, dish.radius), :nonzero)
}
