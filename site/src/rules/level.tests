import ./puzzle { count_caught }
import ./round { play }

fn is_won(puzzle: Puzzle, presses: [Int]) -> Bool {
  count_caught(puzzle.flecks, play(puzzle.setup, presses).flask) == puzzle.flecks.size
}

test "a level's slug reads back" (level: Level) { expect Level.from_slug(level.slug()) == level }

test "other slugs are no level" {
  expect Level.from_slug(each("", "0", "13", "wild-", "wild--1", "wild-100000", "2027-02-30"))
    is none
}

test "the lessons follow one another, and then end" {
  expect Level.lesson(11).next_lesson() == :lesson(12)
  expect Level.lesson(12).next_lesson() is none and Level.wild(3).next_lesson() is none
}

test "each lesson has all its flecks, and forgives any one press that's a little off" {
  set_time_limit(120s)
  number = each(1..=lesson_count)
  recipe = lessons[number - 1].recipe
  puzzle = Level.lesson(number).puzzle()
  expect puzzle.flecks.size == recipe.minerals.size * recipe.flecks_per_seed

  // The help promises a way that starts in the first five seconds.
  expect puzzle.solution[0] <= 5 * 60
  for i in 0..puzzle.solution.size {
    for error in -recipe.slack..=recipe.slack {
      var presses = copy puzzle.solution
      presses[i] += error
      expect is_won(puzzle, presses)
    }
  }
}

test "daily and wild flasks have flecks for every seed, and a solution that wastes none" {
  set_time_limit(120s)
  days = ["0000-01-01", "2027-01-09", "2027-03-01", "2028-02-29", "9999-12-31"]
  wilds = List.filled_by(34, i => "wild-{i * 3030}")
  level = Level.from_slug(each(wilds + days.map(day => Text(day)))) else panic("it's a level")
  puzzle = level.puzzle()
  expect puzzle.solution[0] <= 5 * 60
  for seed in puzzle.setup.seeds {
    expect puzzle.flecks.count(fleck => fleck.mineral == seed.mineral) >= 2
  }

  expect play(puzzle.setup, puzzle.solution).flask.crystals.size == puzzle.setup.seeds.size
}
