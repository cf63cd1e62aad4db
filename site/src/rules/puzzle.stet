// A flask to solve. The only way to make one is from a solution, so there's always a solution.
import json { Json }
import ./flask { Flask }
import ./lattice { Cell }
import ./round { Round, Setup, is_pressable, is_ready_in_time, play, same_presses_same_slab }
import ./seed { Mineral }

pub data Fleck { cell: Cell, mineral: Mineral }
pub Fleck is Json

pub type Fate = afloat | caught | lost

pub fn Fleck.fate_in(self, flask: Flask) -> Fate {
  claim (result == :afloat) == (flask.owner(@cell) is none)
  claim (result == :caught) == (flask.mineral_at(@cell) == @mineral)

  match flask.mineral_at(@cell) {
    none => :afloat
    some(mineral) => if mineral == @mineral { :caught } else { :lost }
  }
}

pub type Puzzle {
  pub readonly setup: Setup,
  // The ticks at which to press.
  pub readonly solution: List<Int>,
  pub readonly flecks: List<Fleck>,
}
  // There are flecks to catch, and some of every seed's color.
  claim not @flecks.is_empty()
  claim every seed in @setup.seeds {
    any fleck in @flecks { fleck.mineral == seed.mineral }
  }
  // The solution has a press for each seed, and each comes later than the last.
  claim is_pressable(@solution) and @solution.size == @setup.seeds.size > 0
  // A player who presses at those ticks, with the dropper on its real route, catches every fleck.
  // That holds for any round, however it was stepped, and it never ends before the last press.
  claim every round: Round {
    if identical(round.setup, @setup) { rewards(round, @solution, @flecks) }
  }

// A round that has kept to the solution has a seed ready for its next press, and if that was the
// last, it ends with every fleck caught.
pub spec fn rewards(round: Round, solution: [Int], flecks: [Fleck]) -> Bool {
  if not round.follows(solution) { return true }
  if solution.get(round.drops.size) is some(next) {
    if round.clock <= next { round.next_seed() is not none }
  } else {
    if round.is_over() { catches_all(round.flask, flecks) }
  }
}

pub spec fn catches_all(flask: Flask, flecks: [Fleck]) -> Bool {
  every fleck in flecks { flask.mineral_at(fleck.cell) == fleck.mineral }
}

// Plays the solution, and puts a fleck in each of the cells, of the color that got there. There's
// no puzzle if a player couldn't press like that, or if a seed would be wasted or have no fleck.
pub fn Puzzle.of(setup: Setup, solution: [Int], cells: [Cell]) -> Puzzle? {
  claim if result is some(puzzle) {
    identical(puzzle.setup, setup) and puzzle.solution == solution
  }

  if solution.size != setup.seeds.size or not is_pressable(solution) { return none }
  solved = play(setup, solution)
  if solved.drops.size < solution.size or solved.drops.any(drop => drop.is_wasted) { return none }

  var flecks = List<Fleck>()
  for cell in cells {
    invariant catches_all(solved.flask, flecks)

    if solved.flask.mineral_at(cell) is some(mineral) { flecks.push(Fleck { cell, mineral }) }
  }

  if flecks.is_empty() { return none }
  for seed in setup.seeds {
    if not flecks.any(fleck => fleck.mineral == seed.mineral) { return none }
  }

  prove every round: Round {
    if identical(round.setup, setup) { rewards(round, solution, flecks) }
  } by {
    if round.follows(solution)
        and solution.get(round.drops.size) is some(next)
        and round.clock <= next {
      is_ready_in_time(round, solved, solution)
    }

    if round.was_pressed_at(solution) and round.is_over() {
      same_presses_same_slab(round, solved, solution)
    }
  }

  Puzzle { setup, solution, flecks }
}

pub fn count_caught(flecks: [Fleck], flask: Flask) -> Size {
  claim result == flecks.count(fleck => flask.mineral_at(fleck.cell) == fleck.mineral)

  flecks.count(fleck => fleck.fate_in(flask) == :caught)
}
