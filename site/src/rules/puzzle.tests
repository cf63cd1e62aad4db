import random
import ./route { Route }
import ./seed { Seed }

test "a fleck takes the color of the solution's crystal, and is lost to any other" {
  var rng = random.new(7)
  route = Route.wandering(edit rng, 20.0)
  setup = Setup { route, seeds: [Seed { mineral: :ruby }, Seed { mineral: :sapphire }] }
  flecks = Puzzle(setup, [100, 200], [route.cell_at(100), route.cell_at(200)]).flecks
  expect flecks.map(fleck => fleck.mineral) == [:ruby, :sapphire]
  expect flecks.map(fleck => fleck.fate_in(Flask())) == [:afloat, :afloat]

  all_ruby = play(setup, [100]).flask
  expect flecks.map(fleck => fleck.fate_in(all_ruby)) == [:caught, :lost]
  expect count_caught(flecks, all_ruby) == 1
}
