// One frame of a game.
import ../rules/session { Session }
import ./crystals
import ./dish
import ./dropper
import ./effects
import ./flecks { paint_flecks }
import ./marks
import ./tools { Pen }

// `seconds` is any steady clock, for the things that move by themselves.
pub fn paint_scene(pen: Pen, session: Session, seconds: F64) {
  round = session.round
  route = round.setup.route
  dish.paint_liquid(pen, seconds)
  crystals.paint_crystals(pen, round.flask, session.flask_time())
  if round.next_seed() is not none {
    dropper.paint_route(pen, route, round.clock)
    marks.paint_crosses(pen, session.crosses)
    if session.shows_hints { marks.paint_hints(pen, session) }
  }

  paint_flecks(pen, session.puzzle.flecks, round.flask, seconds)
  effects.paint_effects(pen, session)
  dish.paint_glass(pen)
  if round.next_seed() is some(seed) {
    dropper.paint_aim(pen, seed, dropper.position(route, session.dropper_time()))
    dropper.paint_dropper(pen, seed, route, session.dropper_time())
  }
}
