// One try at a flask. The player's only move is to press, so a try is just a list of ticks.
import ./flask { Crystal, Flask, longest_growth }
import ./lattice { Cell }
import ./route { Route }
import ./seed { Seed }

// What the player is given: the dropper's route, and the seeds that it holds, in order.
pub data Setup { route: Route, seeds: List<Seed> }

// A seed that was released. It's wasted if it landed on a crystal.
pub data Drop { seed: Seed, cell: Cell, tick: Int, is_wasted: Bool }

pub type Round {
  pub readonly setup: Setup,
  // The dropper's own clock, which runs before the first press too.
  pub readonly clock: Int,
  pub readonly drops: List<Drop>,
  pub readonly flask: Flask,
}
  // Seeds come out in order, and each lands under the dropper.
  claim @drops.size <= @setup.seeds.size
  claim every i, drop in @drops {
    drop.seed == @setup.seeds[i] and drop.cell == @setup.route.cell_at(drop.tick)
  }
  // Every crystal grew from one of those seeds, where and when it landed.
  claim every crystal in @flask.crystals {
    any drop in @drops {
      drop.seed == crystal.seed
        and drop.cell == crystal.origin
        and drop.tick - @drops[0].tick == crystal.born
    }
  }
  // The first press starts the flask's clock.
  claim @drops.is_empty() == @flask.crystals.is_empty()
  claim @flask.now == (if @drops.is_empty() { 0 } else { @clock - @drops[0].tick })

pub fn Round.new(take setup: Setup) -> Round {
  Round { setup, clock: 0, drops: [], flask: Flask() }
}

pub fn Round.is_over(self) -> Bool { @flask.is_solid() }

// The seed that a press would release now.
pub fn Round.next_seed(self) -> Seed? {
  if @is_over() { none } else { @setup.seeds.get(@drops.size) }
}

pub fn Round.press(edit self) {
  claim if old @next_seed() is none { identical(self, old self) }
  claim if old @next_seed() is not none {
    @drops.size == old @drops.size + 1 and @drops[@drops.size - 1].tick == @clock
  }

  claim @clock == old @clock

  // A seed is only wasted if the cell under the dropper is already solid.
  spec target = (old @setup).route.cell_at(old @clock)
  claim if old @next_seed() is some(seed) and (old @flask).owner(target) is none {
    @flask.mineral_at(target) == seed.mineral
  }

  seed = @next_seed() else return
  cell = @setup.route.cell_at(@clock)
  is_growing = @flask.drop(seed, cell)
  @drops.push(Drop { seed, cell, tick: @clock, is_wasted: not is_growing })
}

pub fn Round.tick(edit self) {
  claim @clock == old @clock + 1 and @drops == old @drops

  @clock += 1
  @flask.grow()
}

// How a round ends for a player who presses at these ticks.
pub fn play(setup: Setup, presses: [Int]) -> Round {
  claim terminates
  claim result.drops.is_empty() or result.is_over()

  var round = Round(setup)
  for tick in presses {
    while round.clock < tick { round.tick() }
    round.press()
  }

  while round.flask.is_growing() {
    decreases longest_growth - round.flask.now

    round.tick()
  }

  round
}
