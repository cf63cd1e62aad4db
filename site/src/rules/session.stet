// A level as it's being played. This turns real time into a round's ticks.
import ./collection { Slab }
import ./level { Level }
import ./puzzle { Puzzle, count_caught }
import ./round { Drop, Round }
import ./route { ticks_per_second }

// Once the seeds are gone there's nothing to do but watch, so time runs faster.
const hurry = 2.5

pub type Session {
  pub readonly level: Level,
  pub readonly puzzle: Puzzle,
  pub readonly round: Round,
  // How far it is to the round's next tick, from 0 to 1.
  pub readonly fraction: F64 = 0.0,
  // The dropper's clock when the flask turned solid.
  pub readonly ended_at: Int? = none,
  // In a demonstration, the solution does the pressing.
  pub readonly is_demo: Bool = false,
  // Where the player dropped seeds before starting over.
  pub readonly last_try: List<Drop> = [],
}
  // The player has the very dropper and seeds that the flecks were placed for.
  claim identical(@round.setup, @puzzle.setup)

pub fn Session.new(level: Level) -> Session {
  puzzle = level.puzzle()
  Session { level, round: Round(puzzle.setup), puzzle }
}

pub fn Session.restart(edit self, is_demo: Bool = false) {
  if not @is_demo and not @round.drops.is_empty() { @last_try = @round.drops }
  @is_demo = is_demo
  @round = Round(@puzzle.setup)
  @fraction = 0.0
  @ended_at = none
}

pub fn Session.press(edit self) {
  if not @is_demo { @round.press() }
}

pub fn Session.advance(edit self, seconds: F64) {
  is_waiting = @round.next_seed() is none and not @round.is_over()
  @fraction += seconds * F64(ticks_per_second) * (if is_waiting { hurry } else { 1.0 })
  while @fraction >= 1.0 {
    @fraction -= 1.0
    @round.tick()
    if @is_demo and @puzzle.solution.has(@round.clock) { @round.press() }
    if @ended_at is none and @round.is_over() { @ended_at = @round.clock }
  }
}

// The time on the dropper's clock, and on the flask's.
pub fn Session.dropper_time(self) -> F64 { F64(@round.clock) + @fraction }
pub fn Session.flask_time(self) -> F64 { F64(@round.flask.now) + @fraction }

pub fn Session.caught(self) -> Size { count_caught(@puzzle.flecks, @round.flask) }

pub fn Session.slab(self) -> Slab {
  Slab { crystals: @round.flask.crystals, flecks: @puzzle.flecks, caught: @caught() }
}
