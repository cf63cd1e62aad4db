import ./puzzle { count_caught }

const recipe = Recipe {
  minerals: [:ruby, :emerald, :citrine, :amethyst],
  flecks_per_seed: 4,
  slack: 10,
  speed: 22.0,
}

fn score(puzzle: Puzzle, presses: [Int]) -> Int {
  count_caught(puzzle.flecks, play(puzzle.setup, presses).flask)
}

test "a number always gives the same puzzle, and another number a different one" {
  expect design(recipe, 1) == design(recipe, 1)
  expect design(recipe, 1).flecks != design(recipe, 2).flecks
}

test "the solution catches every fleck, even when it's all a little early or late" {
  puzzle = design(recipe, each(0..6))
  expect puzzle.flecks.size == 16
  for error in [-10, 0, 10] {
    expect score(puzzle, puzzle.solution.map(tick => tick + error)) == puzzle.flecks.size
  }
}

test "every seed is needed" {
  puzzle = design(recipe, each(0..6))
  expect recipe.minerals.all(mineral => puzzle.flecks.any(fleck => fleck.mineral == mineral))
  expect score(puzzle, puzzle.solution[..3]) < puzzle.flecks.size
}

test "flecks keep clear of each other and of the wall" {
  points = design(recipe, each(0..6)).flecks.map(fleck => center(fleck.cell))
  for i, point in points {
    expect point.length() < 54.0
    expect points[..i].all(other => other.distance_to(point) >= 9.0)
  }
}
