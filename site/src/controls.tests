import test_tabs { BrowserTab, css, wait }
import ./helpers {
  color_at, mineral_of, open_page, press_at, score, seed_states, the_flask, wait_until_solid,
}
import ./rules/lattice
import ./rules/level { Level }
import ./rules/point { Point }
import ./rules/seed { Mineral }

with test_tabs

// The color on the rim of the ring that would mark a lesson's first press.
fn first_hint(tab: BrowserTab, level: Level) -> Mineral? {
  puzzle = level.puzzle()
  wait(250ms)
  mineral_of(
    color_at(tab, the_flask(), puzzle.setup.route.point_at(puzzle.solution[0]) + Point { y: 2.8 })
  )
}

test "hints ring the solution's presses, and start on only in the first lesson" {
  tab = open_page("/?flask=1")
  expect first_hint(tab, :lesson(1)) == :ruby
  tab.visit("/?flask=2")
  expect first_hint(tab, :lesson(2)) is none
  tab.click("Hints")
  expect first_hint(tab, :lesson(2)) == :citrine

  // Space drops a seed, and doesn't turn the hints off again.
  tab.press("space")
  expect seed_states(tab)[0] == "Citrine, dropped"
    and tab.attribute("Hints", "aria-pressed") == "true"
}

test "a cross marks where the last try dropped a seed" {
  spot = lattice.center(Level.lesson(2).puzzle().setup.route.cell_at(300))
  tab = open_page("/?flask=2")
  wait(250ms)
  expect mineral_of(color_at(tab, the_flask(), spot)) != :citrine

  // Fifteen ticks have gone by already.
  press_at(tab, [285])
  tab.click("Start over")
  wait(250ms)
  expect mineral_of(color_at(tab, the_flask(), spot)) == :citrine
}

test "in slow motion, the solution takes twice as long" {
  set_time_limit(120s)
  tab = open_page("/?flask=7")
  tab.click("Slow")
  press_at(tab, Level.lesson(7).puzzle().solution.map(tick => 2 * tick))
  wait_until_solid()
  expect score(tab) == "16 of 16 caught"
}

test "Show me plays the solution, and then hands over" {
  set_time_limit(120s)
  tab = open_page("/?flask=3")
  tab.click("Show me")
  wait(22s)
  expect score(tab) == "9 of 9 caught" and tab.texts(css(".verdict h3")) == ["Like so"]
  tab.click("My turn")
  expect tab.is_visible("Drop the sapphire") and not tab.is_visible("One way to do it")
}

test "a press after a demonstration's last seed starts the player's own try, with all the seeds" {
  tab = open_page("/?flask=3")
  tab.click("Show me")
  wait(8s)
  expect tab.is_visible("One way to do it") and seed_states(tab)[0] == "Sapphire, dropped"
  tab.press("space")
  expect not tab.is_visible("One way to do it") and seed_states(tab)[0] == "Sapphire, next"
}
