// Traces the edge of each crystal, for drawing. An outline passes between the crystal's cells and
// all the others, at the place that the front has really got to, so a face comes out straight.
import ./flask { Flask }
import ./lattice { Cell, Direction, neighbor, turned }
import ./point { Point }

// A crystal has one loop round its outside, and another round each hole.
pub data Outline { loops: List<List<Point>> = [] }

// One outline for each crystal. `time` is on the flask's clock, and may be between two ticks.
pub fn outlines(flask: Flask, time: F64) -> List<Outline> {
  var found = List.filled(flask.crystals.size, Outline {}), traced = Set<Cell>()

  // Every loop passes the east side of some cell, so only those sides need to be looked at.
  for cell in 0..lattice.cell_count {
    crystal = flask.owner(cell) else continue
    if own_neighbor(flask, cell, 0) is none and not traced.has(cell) {
      found[crystal].loops.push(trace_loop(flask, time, cell, edit traced))
    }
  }

  found
}

fn own_neighbor(flask: Flask, cell: Cell, direction: Direction) -> Cell? {
  next = try neighbor(cell, direction)
  if flask.owner(next) == flask.owner(cell) { next } else { none }
}

// Walks along the edge with the crystal on its right, starting at a cell's east side.
fn trace_loop(flask: Flask, time: F64, start: Cell, edit traced: Set<Cell>) -> List<Point> {
  var points = List<Point>(), cell = start
  var side: Direction = 0
  loop {
    if side == 0 { traced.add(cell) }
    points.push(lattice.center(cell) + lattice.headings[side] * progress(flask, time, cell, side))
    if own_neighbor(flask, cell, turned(side, 1)) is some(next) {
      (cell, side) = (next, turned(side, -1))
    } else {
      side = turned(side, 1)
    }

    if cell == start and side == 0 { return without_straight_runs(points) }
  }
}

// Most of an outline is flat faces, which are far quicker to paint as one line each.
// A point is only left out if the next can stand in for it, as several may be in one place. So the
// first is always kept, to stand in for the last.
fn without_straight_runs(points: [Point]) -> List<Point> {
  var kept: List<Point> = [points[0]]
  for i in 1..points.size {
    point = points[i]
    (before, after) = (point - kept[kept.size - 1], points[(i + 1) % points.size] - point)
    if (before.x * after.y - before.y * after.x).abs() > 0.000001 { kept.push(point) }
  }

  kept
}

// How far the crystal has got from a cell's center toward the next one's, from 0 to 1.
fn progress(flask: Flask, time: F64, cell: Cell, direction: Direction) -> F64 {
  here = flask.arrivals[cell] else panic("the cell is solid")
  elapsed = time - F64(here.tick)
  next = neighbor(cell, direction)
    else return min(elapsed / F64(flask.crystals[here.crystal].seed.pace(direction)), 1.0)

  there = flask.arrivals[next] else panic("a solid cell has sent its front on")
  due = if there.crystal == here.crystal { there.tick } else { due_at(flask, here.crystal, next) }
  grown = if due > here.tick { min(elapsed / F64(due - here.tick), 1.0) } else { 1.0 }
  if there.crystal == here.crystal { return grown }

  // Each crystal won its own cell by some lead, and they meet where the lead runs out.
  lead = F64(max(due_at(flask, there.crystal, cell) - here.tick, 0)) + 0.5
  rival_lead = F64(max(due - there.tick, 0)) + 0.5
  min(grown, lead / (lead + rival_lead))
}

// When a crystal would have got to a cell beside it, had the cell been free.
fn due_at(flask: Flask, crystal: Size, cell: Cell) -> Int {
  var earliest = Int.max_value()
  for direction in 0..6 {
    from = neighbor(cell, turned(direction, 3)) else continue
    arrival = flask.arrivals[from] else continue
    if arrival.crystal != crystal { continue }
    earliest = min(earliest, arrival.tick + flask.crystals[crystal].seed.pace(direction))
  }

  earliest
}
