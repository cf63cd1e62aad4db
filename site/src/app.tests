import test_tabs { css, wait }
import ./helpers {
  color_at, mineral_of, open_page, plain_spots, press_at, score, seed_states, solve, the_flask,
  wait_until_solid,
}
import ./rules/level { Level }
import ./rules/point { Point }
import ./rules/round { play }

with test_tabs

test "the solution, played with Space, catches every fleck of the hardest lesson" {
  set_time_limit(120s)
  tab = open_page("/?flask=12")
  expect score(tab) == "0 of 21 caught"
  solve(tab, :lesson(12))
  expect score(tab) == "21 of 21 caught"
}

test "the slab is painted in the colors of the crystals that own it" {
  set_time_limit(120s)
  puzzle = Level.lesson(9).puzzle()
  slab = play(puzzle.setup, puzzle.solution).flask
  tab = open_page("/?flask=9")
  solve(tab, :lesson(9))
  spots = plain_spots(slab, puzzle.flecks, 97)
  expect spots.size > 60
  for (spot, mineral) in spots {
    expect mineral_of(color_at(tab, the_flask(), spot)) == mineral
  }
}

test "nothing grows before the first press, and then a crystal spreads from under the dropper" {
  spot = Level.lesson(1).puzzle().setup.route.point_at(600)
  tab = open_page("/?flask=1")
  press_at(tab, [600])

  // A ruby's corner covers five cells a second, and there's no fleck to the west.
  west = Point { x: -1.0, y: 0.05 }
  wait(4s)
  expect mineral_of(color_at(tab, the_flask(), spot + west * 16.0)) == :ruby
  expect mineral_of(color_at(tab, the_flask(), spot + west * 25.0)) is none
}

test "one crystal alone catches its own flecks, and the others are lost" {
  set_time_limit(120s)
  tab = open_page("/?flask=3")
  tab.click(the_flask())
  wait(40s)
  expect score(tab) == "3 of 9 caught, 6 lost"
  expect tab.count(css(".fleck-caught")) == 3 and tab.count(css(".fleck-lost")) == 6
  expect seed_states(tab) == ["Sapphire, dropped", "Citrine, waiting", "Ruby, waiting"]
}

test "a click, a tap and a key each drop just one seed" {
  tab = open_page("/?flask=11")
  tab.click("Drop the sapphire")
  wait(1s)
  tab.tap("Drop the emerald")
  wait(1s)
  tab.press_in("Drop the citrine", "enter")
  wait(1s)
  tab.press_in("Drop the ruby", "space")
  tab.right_click(the_flask())
  expect tab.is_visible("Drop the amethyst")
}

test "holding Space drops one seed" {
  tab = open_page("/?flask=3")
  tab.key_down("space")
  wait(1s)
  tab.key_repeat("space")
  tab.key_up("space")
  expect seed_states(tab) == ["Sapphire, dropped", "Citrine, next", "Ruby, waiting"]
}

test "a double click wastes the second seed, and extra presses do nothing" {
  set_time_limit(120s)
  tab = open_page("/?flask=1")
  tab.double_click(the_flask())
  tab.press("space")
  expect seed_states(tab) == ["Ruby, dropped", "Sapphire, wasted"]
  wait_until_solid()
  expect score(tab) == "3 of 6 caught, 3 lost"
}

test "starting over brings back the seeds, and Space then drops one" {
  set_time_limit(120s)
  tab = open_page("/?flask=3")
  press_at(tab, [30, 120])
  wait(5s)
  tab.click("Start over")
  expect seed_states(tab) == ["Sapphire, next", "Citrine, waiting", "Ruby, waiting"]
  expect score(tab) == "0 of 9 caught"
  solve(tab, :lesson(3))
  expect score(tab) == "9 of 9 caught"
}

test "a pause stops everything, and the press that ends it drops nothing" {
  set_time_limit(120s)
  [first, second] = Level.lesson(2).puzzle().solution else panic("there are two seeds")
  tab = open_page("/?flask=2")
  press_at(tab, [first])
  tab.click("Pause")
  wait(20s)
  expect tab.is_visible("Paused")
  tab.press("space")
  expect not tab.is_visible("Paused") and seed_states(tab)[1] == "Ruby, next"
  press_at(tab, [second - first])
  wait_until_solid()
  expect score(tab) == "10 of 10 caught"
}

test "leaving the tab pauses the game" {
  tab = open_page("/?flask=2")
  tab.hide()
  tab.show()
  expect tab.is_visible("Carry on")
}
