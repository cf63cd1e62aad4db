// Makes up a puzzle that's worth playing. It only proposes a solution and some cells. Puzzle gives
// the flecks their colors, so no mistake here can make a flask that can't be solved.
import random { Rng }
import ./flask { Flask }
import ./lattice { Cell, center }
import ./puzzle { Puzzle }
import ./round { Setup, play }
import ./route { Route, ticks_per_second }
import ./seed { Mineral, Seed }

pub data Recipe {
  minerals: List<Mineral>,
  flecks_per_seed: Int,
  // How many ticks early or late each press should be able to come.
  slack: Int,
  // The dropper's average speed, in cells a second.
  speed: F64,
}

// The player gets a moment to look before the first press, and to breathe between presses.
const earliest_start = 150
const latest_start = 300
const shortest_gap = 55
const longest_gap = 150

// Many seeds have to come in quicker succession, or there's no liquid left for the last.
const longest_run = 640

const drafts_tried = 20
const solutions_tried = 8
const fleck_spacing = 9.0

// A fleck is drawn a few cells wide, and has to look as if it's clearly inside its crystal.
const fleck_clearance = 3.0

// The help promises a way that starts in the first five seconds.
pub spec fn starts_in_time(presses: [Int]) -> Bool {
  presses.first() is some(first) and first <= 5 * ticks_per_second
}

// The same number always gives the same puzzle.
pub fn design(recipe: Recipe, number: Int) -> Puzzle {
  claim starts_in_time(result.solution)

  var rng = random.new(number)
  var best: Puzzle? = none

  // A draft is short of flecks if one of its crystals is too thin or too touchy to hold any.
  for _ in 0..drafts_tried {
    next = draft(recipe, edit rng) else continue
    if next.flecks.size == recipe.minerals.size * recipe.flecks_per_seed { return next }
    if next.flecks.size > (best?.flecks.size else 0) { best = next }
  }

  best else panic("no draft had flecks for every seed")
}

fn draft(recipe: Recipe, edit rng: Rng) -> Puzzle? {
  claim if result is some(puzzle) { starts_in_time(puzzle.solution) }

  seeds = recipe.minerals.map(mineral => Seed { mineral, facing: rng.below(6) })
  setup = Setup { route: Route.wandering(edit rng, recipe.speed), seeds }
  solution = fairest_solution(setup, edit rng)
  Puzzle.of(setup, solution, fleck_cells(setup, solution, recipe, edit rng))
}

// Of some random ways to play, the one whose smallest crystal is largest.
fn fairest_solution(setup: Setup, edit rng: Rng) -> List<Int> {
  claim result.is_empty() or starts_in_time(result)

  tries = List.filled_by(solutions_tried, _ => random_presses(setup.seeds.size, edit rng))
  tries.max_by(presses => smallest_crystal(setup, presses)) else panic("there are several tries")
}

fn random_presses(count: Size, edit rng: Rng) -> List<Int> {
  claim result.is_empty() or starts_in_time(result)

  var presses = List<Int>(), tick = rng.between(earliest_start, latest_start)
  for _ in 0..count {
    presses.push(tick)
    tick += rng.between(shortest_gap, (longest_run / count).clamp(shortest_gap, longest_gap))
  }

  presses
}

fn smallest_crystal(setup: Setup, presses: [Int]) -> Int {
  slab = play(setup, presses).flask
  var areas = List.filled(setup.seeds.size, 0)
  for cell in 0..lattice.cell_count {
    if slab.owner(cell) is some(crystal) { areas[crystal] += 1 }
  }

  areas.min() else 0
}

// A place for a fleck. The more careless players would lose it, the more it's worth.
data Spot { cell: Cell, crystal: Size, worth: F64 }

fn fleck_cells(setup: Setup, solution: [Int], recipe: Recipe, edit rng: Rng) -> List<Cell> {
  slab = play(setup, solution).flask
  careful = near_misses(solution, recipe.slack).map(presses => play(setup, presses).flask)
  careless =
    List.filled_by(6, _ => play(setup, fumbled(solution, 3 * recipe.slack + 15, edit rng)).flask)
  var spots = List<Spot>()
  for cell in 0..lattice.cell_count by 5 {
    crystal = slab.owner(cell) else continue
    if count_different(careful, slab, cell) > 0 or not has_room(slab, cell, crystal) { continue }
    worth = F64(count_different(careless, slab, cell)) + 4.0 * rng.float()
    spots.push(Spot { cell, crystal, worth })
  }

  spots.sort_by(spot => -spot.worth)
  share_out(spots, slab.crystals.size, recipe.flecks_per_seed)
}

// The ways to be early or late that have to be forgiven: with any one press, with them all, or with
// each in turn.
fn near_misses(solution: [Int], slack: Int) -> List<List<Int>> {
  var misses = List<List<Int>>()
  count = solution.size
  for error in [-slack, slack] {
    for missed in 0..count {
      misses.push(List.filled_by(count, i => solution[i] + (if i == missed { error } else { 0 })))
    }

    misses.push(solution.map(tick => tick + error))
    misses.push(List.filled_by(count, i => solution[i] + (if i % 2 == 0 { error } else { -error })))
  }

  misses
}

fn fumbled(solution: [Int], error: Int, edit rng: Rng) -> List<Int> {
  solution.map(tick => tick + (if rng.chance(0.5) { error } else { -error }))
}

fn count_different(others: [Flask], slab: Flask, cell: Cell) -> Int {
  others.count(other => other.mineral_at(cell) != slab.mineral_at(cell))
}

fn has_room(slab: Flask, cell: Cell, crystal: Size) -> Bool {
  point = center(cell)
  point.length() < F64(lattice.radius) - 2.0 * fleck_clearance
    and point.distance_to(center(slab.crystals[crystal].origin)) > 2.0 * fleck_clearance
    and lattice.headings.all(
      heading => slab.owner(lattice.cell_at(point + heading * fleck_clearance)) == crystal
    )
}

// The crystals take turns to choose their best spot that isn't crowded.
fn share_out(spots: [Spot], crystals: Size, turns: Int) -> List<Cell> {
  var chosen = List<Cell>()
  for _ in 0..turns {
    for crystal in 0..crystals {
      best = spots.first_where(spot => spot.crystal == crystal and is_apart(spot.cell, chosen))
      if best is some(spot) { chosen.push(spot.cell) }
    }
  }

  chosen
}

fn is_apart(cell: Cell, others: [Cell]) -> Bool {
  others.all(other => center(cell).distance_to(center(other)) >= fleck_spacing)
}
