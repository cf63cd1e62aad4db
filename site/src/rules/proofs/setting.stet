// Why every flask turns solid. A front goes from the first seed to the middle and from there to
// every other cell, unless another gets there sooner, and no step takes longer than the slowest
// pace.
part of flask

// Growing on can add no arrival that's as early as this tick.
pub spec fn Flask.has_passed(self, tick: Int) -> Bool { tick <= @now or @pending.is_empty() }

spec fn sets_by(flask: Flask, cell: Cell, tick: Int) -> Bool {
  if flask.has_passed(tick) { is_reached(flask.arrivals[cell], tick) }
}

spec fn ticks_to_middle(cell: Cell) -> Int { lattice.steps_from_middle(cell) * slowest_pace }

proof fn sets_inward(flask: Flask, cell: Cell, tick: Int) {
  require is_inside(cell), sets_by(flask, cell, tick)
  claim sets_by(flask, lattice.middle, tick + ticks_to_middle(cell))
  decreases lattice.steps_from_middle(cell)

  direction = lattice.way_inward(cell)
  if cell != lattice.middle and neighbor(cell, direction) is some(next) {
    sets_inward(flask, next, tick + slowest_pace)
  }
}

proof fn sets_outward(flask: Flask, cell: Cell, tick: Int) {
  require is_inside(cell), sets_by(flask, lattice.middle, tick)
  claim sets_by(flask, cell, tick + ticks_to_middle(cell))
  decreases lattice.steps_from_middle(cell)

  direction = lattice.way_inward(cell)
  if cell != lattice.middle and neighbor(cell, direction) is some(next) {
    sets_outward(flask, next, tick)
  }
}

proof fn sets_in_time(flask: Flask, cell: Cell) {
  require is_inside(cell), not flask.crystals.is_empty()
  claim sets_by(flask, cell, longest_growth)

  origin = flask.crystals[0].origin
  _ = lattice.way_inward(origin)
  _ = lattice.way_inward(cell)
  sets_inward(flask, origin, 0)
  sets_outward(flask, cell, ticks_to_middle(origin))
}

proof fn stops_growing(flask: Flask) {
  claim flask.pending.is_empty() or (not flask.crystals.is_empty() and flask.now < longest_growth)

  if flask.pending.first() is some(cell) {
    prove flask.pending.has(cell)
    sets_in_time(flask, cell)
  }
}

proof fn fills_the_disc(flask: Flask) {
  claim (not flask.crystals.is_empty() and flask.pending.is_empty())
    == every cell in 0..cell_count { is_inside(cell) == (flask.owner(cell) is not none) }

  if flask.crystals.is_empty() {
    prove is_inside(lattice.middle) and flask.owner(lattice.middle) is none
  } else if flask.pending.first() is some(cell) {
    prove flask.pending.has(cell)
  } else {
    prove every cell in 0..cell_count { is_inside(cell) == (flask.owner(cell) is not none) } by {
      if is_inside(cell) { sets_in_time(flask, cell) }
    }
  }
}
