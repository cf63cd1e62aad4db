import ./level { Level }
import ./round { play }
import ./seed { Mineral, Seed }
import ./session { Session }

fn area(points: [Point]) -> F64 {
  var twice = 0.0
  for i, a in points {
    b = points[(i + 1) % points.size]
    twice += a.x * b.y - b.x * a.y
  }

  twice / 2.0
}

// Where the outline crosses a level line, with 1 where it's heading down and -1 where it's up.
fn Outline.crossings(self, y: F64) -> List<(F64, Int)> {
  var found = List<(F64, Int)>()
  for points in @loops {
    for i, a in points {
      b = points[(i + 1) % points.size]
      if (a.y > y) == (b.y > y) { continue }
      found.push((a.toward(b, (y - a.y) / (b.y - a.y)).x, if b.y > a.y { 1 } else { -1 }))
    }
  }

  found
}

// By the nonzero rule, which the painter uses, along a ray to the east.
fn is_wound_round(crossings: [(F64, Int)], x: F64) -> Bool {
  var winding = 0
  for (at, turn) in crossings {
    if at > x { winding += turn }
  }

  winding != 0
}

fn Outline.encloses(self, point: Point) -> Bool { is_wound_round(@crossings(point.y), point.x) }

fn Outline.touches(self, point: Point) -> Bool {
  for points in @loops {
    for i, a in points {
      b = points[(i + 1) % points.size]
      along = (point - a).dot(b - a) / max((b - a).dot(b - a), 1e-18)
      if a.toward(b, along.clamp(0.0, 1.0)).distance_to(point) < 0.01 { return true }
    }
  }

  false
}

const centers = List
  .filled_by(lattice.cell_count, cell => (cell, lattice.center(cell)))
  .filter(((cell, _)) => lattice.is_inside(cell))

// A cell's center belongs inside its owner's outline and outside every other, unless the front is
// just passing over it. This counts the times that it's on the wrong side.
fn count_misdrawn(flask: Flask, time: F64) -> Int {
  owners = centers.map(((cell, _)) => flask.owner(cell))
  var count = 0
  for crystal, outline in outlines(flask, time) {
    var row = 0.0, crossings = outline.crossings(row)
    for i, (_, center) in centers {
      if center.y != row { (row, crossings) = (center.y, outline.crossings(center.y)) }
      is_right = is_wound_round(crossings, center.x) == (owners[i] == crystal)
      if not is_right and not outline.touches(center) { count += 1 }
    }
  }

  count
}

test "a crystal that grows alone has the shape that its seed shows" {
  seed = Seed { mineral: each(Mineral.all), facing: each(0, 1, 5) }
  var flask = Flask()
  expect flask.drop(seed, lattice.cell_at(Point {}))
  for _ in 0..250 { flask.grow() }
  [points] = outlines(flask, 250.5)[0].loops else panic("there should be one loop")
  shape = seed.corners().map(corner => seed.velocity(corner) * 250.5)
  expect (area(points) / area(shape)).is_near(1.0, 0.01)
  expect shape.all(corner => points.any(point => point.distance_to(corner) < 0.000001))
}

test "a cell is drawn inside the crystal that owns it, and no other" {
  puzzle = Level.lesson(each(4, 8, 12)).puzzle()
  flask = play(puzzle.setup, puzzle.solution).flask
  found = outlines(flask, F64(flask.now + 30))
  for cell in 0..lattice.cell_count by 3 {
    if not lattice.is_inside(cell) { continue }
    for crystal, outline in found {
      expect outline.encloses(lattice.center(cell)) == (flask.owner(cell) == crystal)
    }
  }
}

test "a crystal that has swallowed another has a hole there" {
  var flask = Flask()
  expect flask.drop(Seed { mineral: :sapphire }, lattice.cell_at(Point { x: -45.0, y: -26.0 }))
  for _ in 0..100 { flask.grow() }

  // This ruby lands just ahead of the sapphire's quick face, which closes round it.
  inner = Point { x: -34.5, y: -19.9 }
  expect flask.drop(Seed { mineral: :ruby }, lattice.cell_at(inner))
  while not flask.is_solid() { flask.grow() }
  found = outlines(flask, F64(flask.now + 30))
  expect found[0].loops.size == 2
  expect found[1].encloses(inner) and not found[0].encloses(inner)
}

// How far past a tick a frame falls. Rounding often leaves it a hair to one side of a whole tick.
const fractions = [0.0, 1e-13, 1e-7, 1e-4, 0.006, 0.5, 1.0 - 1e-13]

test "a crystal that grows alone is whole at every moment, with each corner in its place" {
  set_time_limit(120s)
  seed = Seed { mineral: each(Mineral.all), facing: each(0..6) }
  var flask = Flask()
  expect flask.drop(seed, lattice.cell_at(Point {}))

  // Every mineral's corners all reach a cell together within this many ticks.
  for _ in 0..=36 {
    for fraction in fractions {
      time = F64(flask.now) + fraction
      expect count_misdrawn(flask, time) == 0
      outline = outlines(flask, time)[0]
      expect seed.corners().all(corner => outline.touches(seed.velocity(corner) * time))
    }

    flask.grow()
  }
}

// A seed lands, anywhere up to the wall, and then the flask grows for a while.
data Step { seed: Seed, angle: u8, distance: u8, ticks: u8 }

fn Step.cell(self) -> Cell {
  lattice.cell_at(Point.polar(59.0 * F64(@distance) / 255.0, F64(@angle)))
}

test "every cell is drawn as what it is, while crystals meet each other and the wall" (
  steps: [Step; 6],
) {
  set_time_limit(120s)
  var flask = Flask()
  for step in steps {
    _ = flask.drop(step.seed, step.cell())
    for _ in 0..step.ticks { flask.grow() }
    for fraction in fractions { expect count_misdrawn(flask, F64(flask.now) + fraction) == 0 }
  }

  while flask.is_growing() {
    for _ in 0..97 { flask.grow() }
    expect count_misdrawn(flask, F64(flask.now)) == 0
  }
}

// Plays a demonstration to its end, and counts the frames that show any cell wrongly.
fn count_bad_frames(level: Level, frame_ms: fn(Int) -> F64) -> Int {
  var session = Session(level), frame = 0, count = 0
  session.restart(is_demo: true)
  while not session.round.is_over() {
    session.advance((frame_ms(frame + 1) - frame_ms(frame)) / 1000.0)
    frame += 1
    if count_misdrawn(session.round.flask, session.flask_time()) > 0 { count += 1 }
  }

  expect session.caught() == session.puzzle.flecks.size
  count
}

test "no frame of the hardest lesson's demonstration has part of a crystal missing" {
  set_time_limit(120s)
  is_rounded = each(false, true)
  expect count_bad_frames(:lesson(12), frame => {
    ms = F64(frame) * 1000.0 / 60.0
    if is_rounded { (ms * 10.0).round() / 10.0 } else { ms }
  }) == 0
}

// At 10 a second, every frame is on or near a whole tick. 120 is also what slow motion makes of 60.
test "the first screen's demonstration is whole in every frame, at other frame rates too" {
  set_time_limit(120s)
  rate = each(10.0, 120.0, 144.0)
  expect count_bad_frames(:wild(3), frame => F64(frame) * 1000.0 / rate) == 0
}
