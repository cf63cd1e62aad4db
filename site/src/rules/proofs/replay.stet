// Why the same presses always make the same crystals. Each seed meets the crystals of the earlier
// presses, which have grown alike, so it's wasted in both rounds or in neither.
part of round

spec fn begin_alike(a: Round, b: Round, count: Int) -> Bool {
  identical(a.setup, b.setup)
    and 0 <= count <= a.drops.size
    and count <= b.drops.size
    and every i in 0..count { a.drops[i].tick == b.drops[i].tick }
}

proof fn lands_alike(a: Round, b: Round, count: Int) {
  require begin_alike(a, b, count)
  claim count_grown(a.drops, count) == count_grown(b.drops, count)
  claim count_grown(a.drops, count) <= min(a.flask.crystals.size, b.flask.crystals.size)
  claim every i in 0..count_grown(a.drops, count) { a.flask.crystals[i] == b.flask.crystals[i] }
  claim every i in 0..count { a.drops[i] == b.drops[i] }
  decreases count

  if count > 0 {
    last = count - 1
    lands_alike(a, b, last)
    prove is_accounted_for(a.drops, last, a.flask) and is_accounted_for(b.drops, last, b.flask)
    grown = count_grown(a.drops, last)
    (cell, tick) = (a.drops[last].cell, a.drops[last].tick - a.drops[0].tick)
    prove b.drops[last].cell == cell and b.drops[last].seed == a.drops[last].seed
    if a.drops[last].is_wasted { flask.grows_alike(a.flask, b.flask, grown, tick, cell) }
    if b.drops[last].is_wasted { flask.grows_alike(b.flask, a.flask, grown, tick, cell) }

    // Whichever crystal was in this seed's way in one round was in its way in the other.
    prove a.drops[last].is_wasted == b.drops[last].is_wasted
  }
}

// A round that's being played again is still liquid wherever it was when its next seed fell.
proof fn is_ready_again(round: Round, played: Round) {
  require begin_alike(round, played, round.drops.size)
  require played.drops.get(round.drops.size) is some(next) and round.clock <= next.tick
  claim not round.is_over()

  count = round.drops.size
  lands_alike(round, played, count)
  (grown, tick) = (round.flask.crystals.size, played.drops[count].tick - played.drops[0].tick)

  // The first time, some cell was still liquid, and nothing is solid now that wasn't then.
  prove played.flask.had_liquid(grown, tick)
  prove every cell in 0..lattice.cell_count {
    if round.flask.owner(cell) is not none { played.flask.was_taken(cell, grown, tick) }
  } by {
    if round.flask.was_taken(cell, grown, round.flask.now) {
      flask.grows_alike(round.flask, played.flask, grown, round.flask.now, cell)
    }
  }
}
