// One try at a flask. The player's only move is to press, so a try is just a list of ticks.
import ./flask { Flask, longest_growth }
import ./lattice { Cell }
import ./route { Route }
import ./seed { Seed }

part proofs/replay

// Going back to the first seed leaves this many ticks to get ready for it.
const run_up = 120

// What the player is given: the dropper's route, and the seeds that it holds, in order.
pub data Setup { route: Route, seeds: List<Seed> }

// A seed that was released. It's wasted if it landed on a crystal.
pub data Drop { seed: Seed, cell: Cell, tick: Int, is_wasted: Bool }

pub type Round {
  pub readonly setup: Setup,
  // The dropper's own clock, which runs before the first press too.
  pub readonly clock: Int,
  pub readonly drops: List<Drop>,
  pub readonly flask: Flask,
}
  // Seeds come out in order, and each lands under the dropper.
  claim @drops.size <= @setup.seeds.size
  claim every i, drop in @drops {
    drop.seed == @setup.seeds[i] and drop.cell == @setup.route.cell_at(drop.tick)
  }
  // Every crystal grew from one of those seeds, where and when it landed.
  claim every crystal in @flask.crystals {
    any drop in @drops {
      drop.seed == crystal.seed
        and drop.cell == crystal.origin
        and drop.tick - @drops[0].tick == crystal.born
    }
  }
  // Presses come in order of time.
  claim @clock >= 0 and every i, drop in @drops {
    0 <= drop.tick <= @clock and every earlier in 0..i { @drops[earlier].tick <= drop.tick }
  }
  // Each seed that isn't wasted is the next crystal, and there are no others.
  claim @flask.crystals.size == count_grown(@drops, @drops.size)
  claim every i in 0..@drops.size { is_accounted_for(@drops, i, @flask) }
  // A seed is wasted exactly when a crystal from an earlier press had its cell already.
  claim every i, drop in @drops {
    drop.is_wasted
      == @flask.was_taken(drop.cell, count_grown(@drops, i), drop.tick - @drops[0].tick)
  }
  // No seed falls on a flask that has set.
  claim every i, drop in @drops {
    @flask.had_liquid(count_grown(@drops, i), drop.tick - @drops[0].tick)
  }
  // The first press starts the flask's clock.
  claim @drops.is_empty() == @flask.crystals.is_empty()
  claim @flask.now == (if @drops.is_empty() { 0 } else { @clock - @drops[0].tick })

// How many of the first so many drops weren't wasted.
spec fn count_grown(drops: [Drop], count: Int) -> Int {
  require 0 <= count <= drops.size

  drops[..count].count(drop => not drop.is_wasted)
}

spec fn is_accounted_for(drops: [Drop], i: Int, flask: Flask) -> Bool {
  require 0 <= i < drops.size

  (drop, number, born) = (drops[i], count_grown(drops, i), drops[i].tick - drops[0].tick)
  flask.had_only(number, born)
    and if not drop.is_wasted {
      flask.crystals.get(number) is some(crystal)
        and crystal.seed == drop.seed
        and crystal.origin == drop.cell
        and crystal.born == born
    }
}

// The round's presses so far were at the first of these ticks, in order.
pub spec fn Round.follows(self, presses: [Int]) -> Bool {
  @drops.size <= presses.size and every i, drop in @drops { drop.tick == presses[i] }
}

// Its presses were at just these ticks.
pub spec fn Round.was_pressed_at(self, presses: [Int]) -> Bool {
  @follows(presses) and @drops.size == presses.size
}

// The same presses always give the same slab, however a round was stepped from tick to tick.
pub proof fn same_presses_same_slab(a: Round, b: Round, presses: [Int]) {
  require identical(a.setup, b.setup), a.was_pressed_at(presses), b.was_pressed_at(presses)
  require a.is_over(), b.is_over()
  claim a.flask.is_same_slab(b.flask)
  claim every cell in 0..lattice.cell_count { a.flask.mineral_at(cell) == b.flask.mineral_at(cell) }

  lands_alike(a, b, presses.size)
  flask.same_crystals_same_slab(a.flask, b.flask)
}

// The same holds at every tick on the way, so a round that has gone back is like any other with
// the presses that stand.
pub proof fn same_presses_same_flask(a: Round, b: Round, presses: [Int]) {
  require identical(a.setup, b.setup), a.was_pressed_at(presses), b.was_pressed_at(presses)
  require a.clock == b.clock
  claim a.drops == b.drops and a.flask.crystals == b.flask.crystals
  claim every cell in 0..lattice.cell_count { a.flask.owner(cell) == b.flask.owner(cell) }

  lands_alike(a, b, presses.size)
  prove every cell in 0..lattice.cell_count { a.flask.owner(cell) == b.flask.owner(cell) } by {
    (count, now) = (a.flask.crystals.size, a.flask.now)
    if a.flask.was_taken(cell, count, now) { flask.grows_alike(a.flask, b.flask, count, now, cell) }
    if b.flask.was_taken(cell, count, now) { flask.grows_alike(b.flask, a.flask, count, now, cell) }
  }
}

// If one round could be pressed at these ticks without wasting a seed, so can any other.
pub proof fn is_ready_in_time(round: Round, other: Round, presses: [Int]) {
  require identical(round.setup, other.setup), round.follows(presses), other.was_pressed_at(presses)
  require every drop in other.drops { not drop.is_wasted }
  require presses.get(round.drops.size) is some(next) and round.clock <= next
  claim not round.is_over()

  count = round.drops.size
  lands_alike(round, other, count)
  flask.leaves_room(round.flask, other.flask, round.flask.crystals.size)
}

pub fn Round.new(take setup: Setup) -> Round {
  Round { setup, clock: 0, drops: [], flask: Flask() }
}

pub fn Round.is_over(self) -> Bool { @flask.is_solid() }

// The seed that a press would release now.
pub fn Round.next_seed(self) -> Seed? {
  if @is_over() { none } else { @setup.seeds.get(@drops.size) }
}

pub fn Round.press(edit self) {
  claim if old @next_seed() is none { identical(self, old self) }
  claim if old @next_seed() is not none {
    @drops.size == old @drops.size + 1 and @drops[@drops.size - 1].tick == @clock
  }

  claim @clock == old @clock and identical(@setup, old @setup)
  claim @drops[..old @drops.size] == old @drops

  // A seed is only wasted if the cell under the dropper is already solid.
  spec target = (old @setup).route.cell_at(old @clock)
  claim if old @next_seed() is some(seed) and (old @flask).owner(target) is none {
    @flask.mineral_at(target) == seed.mineral
  }

  // It's then marked as wasted, and leaves the flask as it was.
  claim if old @next_seed() is not none {
    @drops[@drops.size - 1].is_wasted == ((old @flask).owner(target) is not none)
  }

  claim if (old @flask).owner(target) is not none { identical(@flask, old @flask) }

  seed = @next_seed() else return
  cell = @setup.route.cell_at(@clock)
  is_growing = @flask.drop(seed, cell)
  @drops.push(Drop { seed, cell, tick: @clock, is_wasted: not is_growing })
}

pub fn Round.tick(edit self) {
  claim @clock == old @clock + 1 and @drops == old @drops and identical(@setup, old @setup)
  claim if old @is_over() { @is_over() }

  @clock += 1
  @flask.grow()
}

// The round as it was with only so many seeds dropped, and the last of those presses just made.
// It's played again from a liquid flask, so the later seeds can leave no trace.
pub fn Round.back_to(self, seed: Size) -> Round {
  require not @drops.is_empty() and seed <= @drops.size
  claim identical(result.setup, @setup) and result.drops == @drops[..seed]
  claim result.clock
    == (if seed == 0 { max(0, @drops[0].tick - 120) } else { @drops[seed - 1].tick })

  // A seed that's taken back is ready to fall again.
  claim if @drops.get(seed) is some(drop) { result.next_seed() == drop.seed }

  clock = max(0, @drops[0].tick - run_up)
  var round = Round { setup: copy @setup, clock, drops: [], flask: Flask() }
  for at, drop in @drops[..seed] {
    invariant begin_alike(round, self, at) and round.drops.size == at
    invariant round.clock == (if at == 0 { clock } else { @drops[at - 1].tick })

    while round.clock < drop.tick { round.tick() }

    proof is_ready_again(round, self)
    round.press()
  }

  proof lands_alike(round, self, seed)
  proof if seed < @drops.size { is_ready_again(round, self) }
  round
}

// Whether a player could press at these ticks: after the start, and each later than the last.
pub fn is_pressable(presses: [Int]) -> Bool {
  claim result == every i, tick in presses {
    tick > 0 and every earlier in 0..i { presses[earlier] < tick }
  }

  var last = 0
  for tick in presses {
    if tick <= last { return false }
    last = tick
  }

  true
}

// How a round ends for a player who presses at these ticks.
pub fn play(setup: Setup, presses: [Int]) -> Round {
  claim terminates
  claim identical(result.setup, setup) and (result.drops.is_empty() or result.is_over())

  // A press only goes unused once the seeds are gone, or the flask is solid.
  claim if is_pressable(presses) { has_used(result, presses, presses.size) }

  var round = Round(setup)
  for at, tick in presses {
    invariant if is_pressable(presses) {
      has_used(round, presses, at) and round.clock == (if at == 0 { 0 } else { presses[at - 1] })
    }

    while round.clock < tick {
      invariant if is_pressable(presses) { has_used(round, presses, at) and round.clock <= tick }

      round.tick()
    }

    round.press()
  }

  while round.flask.is_growing() {
    invariant if is_pressable(presses) { has_used(round, presses, presses.size) }
    decreases longest_growth - round.flask.now

    round.tick()
  }

  round
}

// Each of the first so many presses released a seed, up to any that came too late to.
spec fn has_used(round: Round, presses: [Int], count: Int) -> Bool {
  used = round.drops.size
  round.follows(presses)
    and used <= count <= presses.size
    and (used == count
      or used == round.setup.seeds.size
      or round.flask.was_solid_by(presses[used] - presses[0]))
}
