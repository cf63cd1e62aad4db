import random
import ./route { Route }
import ./seed { Seed }

fn dropping(minerals: [Mineral]) -> Setup {
  var rng = random.new(7)
  Setup { route: Route.wandering(edit rng, 20.0), seeds: minerals.map(mineral => Seed { mineral }) }
}

// Proposes a fleck under each press.
fn proposed(setup: Setup, presses: [Int]) -> Puzzle? {
  Puzzle.of(setup, presses, presses.map(tick => setup.route.cell_at(tick)))
}

test "a fleck takes the color of the solution's crystal, and is lost to any other" {
  setup = dropping([:ruby, :sapphire])
  flecks = (proposed(setup, [100, 200]) else panic("it's a fair solution")).flecks
  expect flecks.map(fleck => fleck.mineral) == [:ruby, :sapphire]
  expect flecks.map(fleck => fleck.fate_in(Flask())) == [:afloat, :afloat]

  all_ruby = play(setup, [100]).flask
  expect flecks.map(fleck => fleck.fate_in(all_ruby)) == [:caught, :lost]
  expect count_caught(flecks, all_ruby) == 1
}

// Both seeds are rubies, so that neither is refused for want of a fleck.
fn is_solution(presses: List<Int>) -> Bool {
  proposed(dropping([:ruby, :ruby]), presses) is not none
}

test is_solution {
  [1, 100]        => true
  [0, 100]        => false  // A demonstration's first press is at tick 1 or later.
  [-50, 100]      => false
  [200, 100]      => false
  [100, 100]      => false
  [100, 101]      => false  // The second lands on the first.
  [100, 5000]     => false  // The flask is solid by then.
  [100]           => false
  [100, 200, 300] => false
}

test "there's no puzzle without a fleck of every seed's color" {
  setup = dropping([:ruby, :sapphire])
  (ruby, sapphire) = (setup.route.cell_at(100), setup.route.cell_at(200))
  expect Puzzle.of(setup, [100, 200], [sapphire, ruby]) is not none
  expect Puzzle.of(setup, [100, 200], [ruby]) is none
  expect Puzzle.of(setup, [100, 200], []) is none
  expect Puzzle.of(dropping([]), [], [ruby]) is none
}
