// Why the same seeds always grow the same way. If two flasks differed, there would be an earliest
// cell at which they did, but the fronts that reach it come from cells on which they agree.
part of flask

// The flask has grown up to the tick, and no crystal after the first so many landed before it.
pub spec fn Flask.had_only(self, count: Int, tick: Int) -> Bool {
  0 <= count <= @crystals.size
    and @has_passed(tick)
    and every i in count..@crystals.size { @crystals[i].born >= tick }
}

// Two flasks that start with the same crystals give them the same cells, until any others land.
pub proof fn grows_alike(a: Flask, b: Flask, count: Int, tick: Int, cell: Cell) {
  require a.had_only(count, tick), b.had_only(count, tick)
  require every i in 0..count { a.crystals[i] == b.crystals[i] }
  require a.was_taken(cell, count, tick)
  claim b.arrivals[cell]?.tick == a.arrivals[cell]?.tick
  claim b.arrivals[cell]?.crystal == a.arrivals[cell]?.crystal
  decreases a.arrivals[cell]?.tick else 0

  prove is_rooted(a.arrivals, a.crystals, a.now, cell)
  prove is_rooted(b.arrivals, b.crystals, b.now, cell)

  if a.arrivals[cell] is some(x) and x.source is :growth(from, direction) {
    grows_alike(a, b, count, tick, from)
    is_no_later(b, from, direction, cell)
    if b.arrivals[cell] is some(y) and y.source is :growth(rival, heading) {
      grows_alike(b, a, count, tick, rival)

      // Each flask's front is no later than the other's, so they're the same.
      is_no_later(a, rival, heading, cell)
    }
  }
}

proof fn is_no_later(flask: Flask, from: Cell, direction: Direction, cell: Cell) {
  require is_reached(flask.arrivals[from], flask.now), neighbor(from, direction) == cell
  claim flask.arrivals[from] is some(here)
    and flask.crystals.get(here.crystal) is some(crystal)
    and flask.arrivals[cell] is some(there)
    and (there.tick < here.tick + crystal.seed.pace(direction)
      or (there.tick == here.tick + crystal.seed.pace(direction) and there.crystal <= here.crystal))
}

// The flask has the first so many of the other's crystals, and it's not too late for the next.
pub spec fn is_behind(flask: Flask, other: Flask, count: Int) -> Bool {
  0 <= count <= other.crystals.size
    and flask.crystals == other.crystals[..count]
    and if other.crystals.get(count) is some(next) { flask.now <= next.born }
}

// A flask that's behind another is still liquid where the other's next seed landed.
pub proof fn leaves_room(flask: Flask, other: Flask, count: Int) {
  require is_behind(flask, other, count), count < other.crystals.size
  claim flask.owner(other.crystals[count].origin) is none and not flask.is_solid()

  origin = other.crystals[count].origin
  if flask.was_taken(origin, count, flask.now) {
    grows_alike(flask, other, count, flask.now, origin)
  }
}
