// A flask to solve. The only way to make one is from a solution, so there's always a solution.
import json { Json }
import ./flask { Flask }
import ./lattice { Cell }
import ./round { Setup, play }
import ./seed { Mineral }

pub data Fleck { cell: Cell, mineral: Mineral }
pub Fleck is Json

pub type Fate = afloat | caught | lost

pub fn Fleck.fate_in(self, flask: Flask) -> Fate {
  claim (result == :afloat) == (flask.owner(@cell) is none)
  claim (result == :caught) == (flask.mineral_at(@cell) == @mineral)

  match flask.mineral_at(@cell) {
    none => :afloat
    some(mineral) => if mineral == @mineral { :caught } else { :lost }
  }
}

pub type Puzzle {
  pub readonly setup: Setup,
  // The ticks at which to press.
  pub readonly solution: List<Int>,
  pub readonly flecks: List<Fleck>,
}
  // A player who presses at those ticks, with the dropper on its real route, catches every fleck.
  claim every fleck in @flecks { fleck.fate_in(play(@setup, @solution).flask) == :caught }

// Plays the solution, and puts a fleck in each of the cells, of the color that got there.
pub fn Puzzle.new(setup: Setup, solution: [Int], cells: [Cell]) -> Puzzle {
  slab = play(setup, solution).flask
  var flecks = List<Fleck>()
  for cell in cells {
    if slab.mineral_at(cell) is some(mineral) { flecks.push(Fleck { cell, mineral }) }
  }

  Puzzle { setup, solution, flecks }
}

pub fn count_caught(flecks: [Fleck], flask: Flask) -> Size {
  claim result == flecks.count(fleck => flask.mineral_at(fleck.cell) == fleck.mineral)

  flecks.count(fleck => fleck.fate_in(flask) == :caught)
}
