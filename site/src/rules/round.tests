import random

fn three_seeds() -> Setup {
  var rng = random.new(7)
  seeds: List<Seed> = [
    Seed { mineral: :ruby },
    Seed { mineral: :emerald },
    Seed { mineral: :citrine },
  ]
  Setup { route: Route.wandering(edit rng, 20.0), seeds }
}

test "each press releases the next seed under the dropper" {
  setup = three_seeds()
  round = play(setup, [100, 190, 300])
  expect round.flask.crystals.map(crystal => crystal.seed) == setup.seeds
  expect round.flask.crystals.map(crystal => crystal.born) == [0, 90, 200]
  expect round.flask.crystals[1].origin == lattice.cell_at(setup.route.points[190])
  expect round.is_over()
}

test "waiting a lap before the first press changes nothing" {
  setup = three_seeds()
  later = [100, 190, 300].map(tick => tick + setup.route.lap())
  expect play(setup, later).flask == play(setup, [100, 190, 300]).flask
}

test "a double press wastes the second seed, and the third still comes" {
  round = play(three_seeds(), [100, 100, 300])
  expect round.drops.map(drop => drop.is_wasted) == [false, true, false]
  expect round.flask.crystals.map(crystal => crystal.seed.mineral) == [:ruby, :citrine]
}

test "a press does nothing once the seeds are gone, or the flask is solid" {
  expect play(three_seeds(), [100, 190, 300, 310]).drops.size == 3
  expect play(three_seeds(), [100, 5000]).drops.size == 1
}

test "with no press, the flask stays liquid" { expect not play(three_seeds(), []).is_over() }
