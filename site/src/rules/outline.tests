import ./level { Level }
import ./round { play }
import ./seed { Mineral, Seed }

fn area(points: [Point]) -> F64 {
  var twice = 0.0
  for i, a in points {
    b = points[(i + 1) % points.size]
    twice += a.x * b.y - b.x * a.y
  }

  twice / 2.0
}

// By the even-odd rule, along a ray to the east.
fn Outline.encloses(self, point: Point) -> Bool {
  var crossings = 0
  for points in @loops {
    for i, a in points {
      b = points[(i + 1) % points.size]
      if (a.y > point.y) == (b.y > point.y) { continue }
      if a.toward(b, (point.y - a.y) / (b.y - a.y)).x > point.x { crossings += 1 }
    }
  }

  crossings % 2 == 1
}

test "a crystal that grows alone has the shape that its seed shows" {
  seed = Seed { mineral: each(Mineral.all), facing: each(0, 1, 5) }
  var flask = Flask()
  expect flask.drop(seed, lattice.cell_at(Point {}))
  for _ in 0..250 { flask.grow() }
  [points] = outlines(flask, 250.5)[0].loops else panic("there should be one loop")
  shape = seed.corners().map(corner => seed.velocity(corner) * 250.5)
  expect (area(points) / area(shape)).is_near(1.0, 0.01)
  expect shape.all(corner => points.any(point => point.distance_to(corner) < 0.000001))
}

test "a cell is drawn inside the crystal that owns it, and no other" {
  puzzle = Level.lesson(each(4, 8, 12)).puzzle()
  flask = play(puzzle.setup, puzzle.solution).flask
  found = outlines(flask, F64(flask.now + 30))
  for cell in 0..lattice.cell_count by 3 {
    if not lattice.is_inside(cell) { continue }
    for crystal, outline in found {
      expect outline.encloses(lattice.center(cell)) == (flask.owner(cell) == crystal)
    }
  }
}

test "a crystal that has swallowed another has a hole there" {
  var flask = Flask()
  expect flask.drop(Seed { mineral: :sapphire }, lattice.cell_at(Point { x: -45.0, y: -26.0 }))
  for _ in 0..100 { flask.grow() }

  // This ruby lands just ahead of the sapphire's quick face, which closes round it.
  inner = Point { x: -34.5, y: -19.9 }
  expect flask.drop(Seed { mineral: :ruby }, lattice.cell_at(inner))
  while not flask.is_solid() { flask.grow() }
  found = outlines(flask, F64(flask.now + 30))
  expect found[0].loops.size == 2
  expect found[1].encloses(inner) and not found[0].encloses(inner)
}
