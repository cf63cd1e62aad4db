// Hints, Start over and Show me. Slow is in clock.tests, and Pause in pausing.tests.
import test_tabs { BrowserTab, css, wait }
import ./helpers { color_at, mineral_of, open_page, press_at, score, seed_states, solve, the_flask }
import ./rules/lattice
import ./rules/level { Level }
import ./rules/point { Point }
import ./rules/seed { Mineral }

with test_tabs

// The color on the rim of the ring that would mark a lesson's first press.
fn first_hint(tab: BrowserTab, level: Level) -> Mineral? {
  puzzle = level.puzzle()
  wait(250ms)
  mineral_of(
    color_at(tab, the_flask(), puzzle.setup.route.point_at(puzzle.solution[0]) + Point { y: 2.8 })
  )
}

test "hints ring the solution's presses, and start on only in the first lesson" {
  tab = open_page("/?flask=1")
  expect first_hint(tab, :lesson(1)) == :ruby
  tab.visit("/?flask=2")
  expect first_hint(tab, :lesson(2)) is none
  tab.click("Hints")
  expect first_hint(tab, :lesson(2)) == :citrine

  // Space drops a seed, and doesn't turn the hints off again.
  tab.press("space")
  expect seed_states(tab)[0] == "Citrine, dropped"
    and tab.attribute("Hints", "aria-pressed") == "true"
}

test "starting over brings back the seeds, and Space then drops one" {
  set_time_limit(120s)
  tab = open_page("/?flask=3")
  press_at(tab, [30, 120])
  wait(5s)
  tab.click("Start over")
  expect seed_states(tab) == ["Sapphire, next", "Citrine, waiting", "Ruby, waiting"]
  expect score(tab) == "0 of 9 caught"
  solve(tab, :lesson(3))
  expect score(tab) == "9 of 9 caught"
}

test "a cross marks where the last try dropped a seed" {
  spot = lattice.center(Level.lesson(2).puzzle().setup.route.cell_at(300))
  tab = open_page("/?flask=2")
  wait(250ms)
  expect mineral_of(color_at(tab, the_flask(), spot)) != :citrine

  // Fifteen ticks have gone by already.
  press_at(tab, [285])
  tab.click("Start over")
  wait(250ms)
  expect mineral_of(color_at(tab, the_flask(), spot)) == :citrine
}

test "Show me plays the solution, and then hands over" {
  set_time_limit(120s)
  tab = open_page("/?flask=3")
  tab.click("Show me")
  wait(22s)
  expect score(tab) == "9 of 9 caught" and tab.texts(css(".verdict h3")) == ["Like so"]
  tab.click("My turn")
  expect tab.is_visible("Drop the sapphire") and not tab.is_visible("One way to do it")
}
