// A level as it's being played. This turns real time into a round's ticks.
import ./flask { Flask, same_crystals_same_slab }
import ./level { Level }
import ./puzzle { Puzzle, count_caught }
import ./round { Drop, Round }
import ./route { ticks_per_second }
import ./slab { Slab }

// Once the seeds are gone there's nothing to do but watch, so time runs faster.
const hurry = 2.5

// The help that a try has had. Slow motion and pauses don't count.
pub data Aid {
  // A demonstration dropped its first seeds.
  took_over: Bool = false,
  went_back: Bool = false,
  // Hints has been on at some time since the first press.
  saw_hints: Bool = false,
  // A press came while it was on, or afterward. Until then, it can't have helped.
  used_hints: Bool = false,
}

pub type Session {
  pub readonly level: Level,
  pub readonly puzzle: Puzzle,
  pub readonly round: Round,
  // How far it is to the round's next tick, from 0 to 1.
  pub readonly fraction: F64 = 0.0,
  // The dropper's clock when the flask turned solid.
  pub readonly ended_at: Int? = none,
  // In a demonstration, the solution does the pressing.
  pub readonly is_demo: Bool = false,
  // Where each seed fell before the player started over or took it back, by its place in the row.
  pub readonly crosses: Map<Int, Drop> = Map(),
  pub readonly shows_hints: Bool,
  pub readonly aid: Aid = Aid {},
}
  // The player has the very dropper and seeds that the flecks were placed for.
  claim identical(@round.setup, @puzzle.setup)
  // A demonstration makes each of the solution's presses as its tick comes, and no others.
  claim if @is_demo { keeps_up(@round, @puzzle.solution) }
  // However a round ends, that's noted at once.
  claim (@ended_at is not none) == @round.is_over()
  // Help only counts in the player's try, from its first seed. Hints is never on after that without
  // being noted.
  claim if @is_demo or @round.drops.is_empty() { @aid == Aid {} }
  claim if @shows_hints and not @is_demo and not @round.drops.is_empty() { @aid.saw_hints }
  claim every method except [toggle_hints] { @shows_hints == (old self).shows_hints }
  // Help is only forgotten along with every press of the try.
  claim every method { @round.drops.is_empty() or includes(@aid, (old self).aid) }
  // In the player's try, only a press drops a seed, and only a restart brings a demonstration back.
  claim every method except [press] {
    (old self).is_demo or @round.drops.size <= (old self).round.drops.size
  }
  claim every method except [restart] { (old self).is_demo or not @is_demo }
  // However a demonstration's seeds come to be the player's, that counts as help.
  claim every method {
    if (old self).is_demo and not @is_demo and not @round.drops.is_empty() { @aid.took_over }
  }
  // Nothing that the player does changes the flask's level or its puzzle.
  claim every method {
    @level == (old self).level and identical(@puzzle, (old self).puzzle)
  }

spec fn includes(now: Aid, before: Aid) -> Bool {
  (now.took_over or not before.took_over)
    and (now.went_back or not before.went_back)
    and (now.saw_hints or not before.saw_hints)
    and (now.used_hints or not before.used_hints)
}

spec fn keeps_up(round: Round, presses: [Int]) -> Bool {
  round.follows(presses) and if presses.get(round.drops.size) is some(next) { round.clock < next }
}

pub fn Session.new(level: Level) -> Session {
  claim result.level == level and not result.is_demo
  claim result.round.clock == 0 and result.round.drops.is_empty()

  puzzle = level.puzzle()
  Session { level, round: Round(puzzle.setup), puzzle, shows_hints: level.starts_with_hints() }
}

pub fn Session.restart(edit self, is_demo: Bool = false) {
  claim @is_demo == is_demo and @round.clock == 0 and @round.drops.is_empty()

  if not @is_demo and not @round.drops.is_empty() {
    @crosses.clear()
    mark(edit @crosses, @round.drops, 0)
  }

  @is_demo = is_demo
  @round = Round(@puzzle.setup)
  @aid = Aid {}
  @fraction = 0.0
  @ended_at = none
}

// What `ended_at` should be after any change to the round. The dropper's clock runs on once the
// flask is solid, so a tick that's been noted stands.
fn end_of(round: Round, noted: Int?) -> Int? {
  if round.is_over() { noted else round.clock } else { none }
}

// Moves the crosses of this seed and the later ones to where they fell.
fn mark(edit crosses: Map<Int, Drop>, drops: [Drop], first: Size) {
  claim every i: Int {
    crosses.get(i) == (if first <= i < drops.size { drops.get(i) } else { (old crosses).get(i) })
  }

  for seed in first..drops.size { crosses[seed] = drops[seed] }
}

pub fn Session.can_go_back(self) -> Bool { not @is_demo and not @round.drops.is_empty() }

// The seed that "Take back" goes back to.
pub fn Session.seed_to_take_back(self) -> Size? {
  claim (result is none) == (@is_demo or @round.drops.is_empty())

  // It's the last that fell, or the first that a solid flask left in the dropper.
  claim if result is some(seed) {
    if @round.is_over()
        and @round.drops.size < @puzzle.setup.seeds.size
        and not @round.back_to(@round.drops.size).is_over() {
      seed == @round.drops.size
    } else {
      seed == @round.drops.size - 1
    }
  }

  // The player is never left with a solid flask and nothing to drop.
  claim if result is some(seed) and @round.back_to(seed) returns round {
    round.next_seed() is not none
  }

  if not @can_go_back() { return none }
  fallen = @round.drops.size
  has_set_early = @round.is_over() and fallen < @puzzle.setup.seeds.size

  // If the last seed itself filled the flask, there's no moment after it to go back to.
  if has_set_early and not @round.back_to(fallen).is_over() { fallen } else { fallen - 1 }
}

// Returns this seed and all the later ones to the dropper.
pub fn Session.go_back(edit self, seed: Size) {
  require @can_go_back() and seed <= @round.drops.size
  spec was = old @round
  claim @round.drops == was.drops[..seed] and not @is_demo
  claim @round.clock
    == (if seed == 0 { max(0, was.drops[0].tick - 120) } else { was.drops[seed - 1].tick })

  claim if was.drops.get(seed) is some(drop) { @round.next_seed() == drop.seed }

  // Each returned seed's cross moves to where it had fallen, and the others stay.
  claim every i: Int {
    @crosses.get(i)
      == (if seed <= i < was.drops.size { was.drops.get(i) } else { (old @crosses).get(i) })
  }

  // Going back to the first seed begins a fresh try, and to any other it counts as help.
  claim @aid == (if seed == 0 { Aid {} } else { Aid { ..old @aid, went_back: true } })

  mark(edit @crosses, @round.drops, seed)
  @round = @round.back_to(seed)
  if seed == 0 { @aid = Aid {} } else { @aid.went_back = true }
  @fraction = 0.0
  @ended_at = end_of(@round, @ended_at)
}

pub fn Session.can_take_over(self) -> Bool {
  claim result == (@is_demo and 0 < @round.drops.size < @puzzle.setup.seeds.size)

  @is_demo and not @round.drops.is_empty() and @round.next_seed() is not none
}

// Makes a demonstration the player's own try, from the tick at which its latest seed fell.
pub fn Session.take_over(edit self) {
  require @can_take_over()
  spec was = old @round
  claim not @is_demo and @round.drops == was.drops
  claim @round.clock == was.drops[was.drops.size - 1].tick
  claim identical(@crosses, old @crosses) and not @is_unaided()

  // The player isn't too late for the rest of the solution, and has a seed ready for it.
  claim keeps_up(@round, @puzzle.solution) and @round.next_seed() is not none

  @round = @round.back_to(@round.drops.size)
  @is_demo = false
  @aid = Aid { took_over: true, saw_hints: @shows_hints }
  @fraction = 0.0
}

pub fn Session.press(edit self) {
  // A press releases one seed, at the tick that the dropper has got to.
  spec was = old @round
  claim if @is_demo or was.next_seed() is none {
    identical(self, old self)
  } else {
    @round.drops.map(drop => drop.tick) == was.drops.map(drop => drop.tick) + [was.clock]
  }

  claim @round.clock == was.clock and @is_demo == old @is_demo

  // It uses Hints if that's on, or has been since the try's first press.
  claim if @round.drops.size > was.drops.size {
    @aid.used_hints == (old @aid.used_hints or old @aid.saw_hints or @shows_hints)
  }

  claim @aid.went_back == old @aid.went_back and @aid.took_over == old @aid.took_over
  claim if not @shows_hints { @aid.saw_hints == old @aid.saw_hints }

  if @is_demo or @round.next_seed() is none { return }
  @round.press()
  if @shows_hints { @aid.saw_hints = true }
  if @aid.saw_hints { @aid.used_hints = true }
  @ended_at = end_of(@round, @ended_at)
}

pub fn Session.toggle_hints(edit self) {
  claim @shows_hints != old @shows_hints and identical(@round, old @round)

  // Hints costs nothing until another press follows.
  claim @is_unaided() == old @is_unaided()

  @shows_hints = not @shows_hints
  if @shows_hints and not @is_demo and not @round.drops.is_empty() { @aid.saw_hints = true }
}

pub fn Session.is_unaided(self) -> Bool {
  claim result == not (@is_demo or @aid.took_over or @aid.went_back or @aid.used_hints)

  not @is_demo and not @aid.took_over and not @aid.went_back and not @aid.used_hints
}

pub fn Session.advance(edit self, seconds: F64) {
  // Time only goes forward, and never drops a seed for the player or takes one back.
  claim @round.clock >= old @round.clock and @is_demo == old @is_demo
  claim @is_demo or @round.drops == old @round.drops
  claim @aid == old @aid

  // Once no seed is left to fall, the crystals are the ones that the flask will set with.
  claim if old @round.next_seed() is none {
    @round.next_seed() is none and @round.flask.crystals == old @round.flask.crystals
  }

  is_waiting = @round.next_seed() is none and not @round.is_over()
  @fraction += seconds * F64(ticks_per_second) * (if is_waiting { hurry } else { 1.0 })
  while @fraction >= 1.0 {
    // Each tick leaves the session as the claims above and its type's describe it.
    invariant if @is_demo {
      keeps_up(@round, @puzzle.solution)
    } else {
      @round.drops == old @round.drops
    }

    invariant (@ended_at is not none) == @round.is_over()

    @fraction -= 1.0
    @round.tick()
    if @is_demo and @puzzle.solution.has(@round.clock) { @round.press() }
    @ended_at = end_of(@round, @ended_at)
  }
}

// The time on the dropper's clock, and on the flask's.
pub fn Session.dropper_time(self) -> F64 { F64(@round.clock) + @fraction }
pub fn Session.flask_time(self) -> F64 { F64(@round.flask.now) + @fraction }

pub fn Session.caught(self) -> Size {
  claim result
    == @puzzle.flecks.count(fleck => @round.flask.mineral_at(fleck.cell) == fleck.mineral)

  // A player who pressed at the solution's ticks ends with every fleck, and so does a
  // demonstration.
  claim if @round.is_over() and (@is_demo or @round.was_pressed_at(@puzzle.solution)) {
    result == @puzzle.flecks.size
  }

  count_caught(@puzzle.flecks, @round.flask)
}

// The slab as it will set if no more seeds fall. Until it's solid, that means growing it ahead.
pub fn Session.slab(self) -> Slab {
  claim result.crystals == @round.flask.crystals and result.flecks == @puzzle.flecks

  // Its score is the one that these crystals set with, even if they're still growing.
  claim every set: Flask {
    if set.is_solid() and set.crystals == result.crystals {
      result.caught == result.flecks.count(fleck => set.mineral_at(fleck.cell) == fleck.mineral)
    }
  } by {
    if set.is_solid() and set.crystals == result.crystals and @round.is_over() {
      same_crystals_same_slab(set, @round.flask)
    }
  }

  // Grown again, it's the slab that was played, and its score is what that picture shows.
  claim if @round.is_over() and result.regrown() returns flask {
    flask.is_same_slab(@round.flask)
      and result.caught
        == result.flecks.count(fleck => flask.mineral_at(fleck.cell) == fleck.mineral)
  }

  so_far = Slab { crystals: @round.flask.crystals, flecks: @puzzle.flecks, caught: @caught() }
  if @round.is_over() { so_far } else { Slab { ..so_far, caught: so_far.true_count() } }
}
