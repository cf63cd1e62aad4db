import math { tau }
import test_tabs { BrowserTab, css, open_blank_tab, role, wait }
import ./helpers { color_at, mineral_of, open_page, open_with_slabs, seed_states, the_flask }
import ./rules/level { Level, all_lessons }
import ./rules/point { Point }

with test_tabs

type Way = button | space | flask

test "Play, Space and a click on the flask all open the first lesson, and drop nothing" {
  set_time_limit(120s)
  tab = open_page("/")
  match each(Way.all) {
    :button => tab.click("Play")
    :space => tab.press("space")
    :flask => tab.click(the_flask())
  }

  expect tab.address() == "/?flask=1" and seed_states(tab) == ["Ruby, next", "Sapphire, waiting"]
  expect tab.is_focused("Drop the ruby")
  tab.back()
  expect tab.is_visible("Play")
}

test "the demonstration on the first screen can't be taken over, even with the page in focus" {
  tab = open_page("/")
  tab.click(css(".welcome h2"))
  tab.press("space")
  expect tab.address() == "/?flask=1" and tab.is_visible("Drop the ruby")
}

test "the demonstration on the first screen adds nothing to the cabinet" {
  set_time_limit(120s)
  tab = open_page("/")
  wait(22s)
  expect tab.count(css(".tile canvas")) == 0 and tab.is_visible("Play")
}

// How many of twelve spots around the flask's edge are painted as crystal.
fn solid_spots(tab: BrowserTab) -> Int {
  spots = List.filled_by(12, hour => Point.polar(58.0, tau * F64(hour) / 12.0))
  spots.count(spot => mineral_of(color_at(tab, the_flask(), spot)) is not none)
}

test "left alone, the first screen's flask sets, and then its demonstration starts over" {
  set_time_limit(120s)
  tab = open_page("/")
  wait(9s)
  expect solid_spots(tab) == 12
  wait(1s)
  expect solid_spots(tab) == 0

  // By now the first seed has fallen again, and has had a second or so to grow.
  wait(4500ms)
  puzzle = Level.wild(3).puzzle()
  spot = puzzle.setup.route.point_at(puzzle.solution[0]) + Point { y: 1.5 }
  expect mineral_of(color_at(tab, the_flask(), spot)) == puzzle.setup.seeds[0].mineral
  expect tab.stored(:local, "cabinet") is none and tab.count(css(".tile canvas")) == 0
}

test "someone with twelve Flawless lessons is offered a wild flask" {
  set_time_limit(120s)
  tab = open_with_slabs("/", all_lessons())
  expect tab.texts(css("#play")) == ["Play a wild flask"]
  tab.press("space")
  expect tab.address().starts_with("/?flask=wild-") and seed_states(tab)[0].ends_with("next")
}

test "someone who comes back is offered their next lesson" {
  tab = open_with_slabs("/", [:lesson(1), :lesson(2)])
  tab.click("Carry on with Three Corners")
  expect tab.address() == "/?flask=3"
}

test "a broken link leads to the first screen, which says so" {
  tab = open_page("/?flask=13")
  expect tab.texts(role(:alert)) == ["That link doesn't lead to a flask."]
  tab.click("Seeds in the Flask")
  expect tab.count(role(:alert)) == 0 and tab.is_visible("Play")
}

test "the daily flask goes by the player's own date" {
  // The tests' clock starts at 09:00 UTC on 1 March.
  tab = open_blank_tab()
  tab.set_time_zone("Pacific/Honolulu")
  tab.visit("/")
  tab.click("Daily")
  expect tab.address() == "/?flask=2027-02-28" and tab.is_visible("28 February 2027")
}

test "Wild gives a new flask each time" {
  set_time_limit(120s)
  tab = open_page("/")
  tab.click("Wild")
  first = tab.address()
  wait(1s)
  tab.click("Wild")
  expect first.starts_with("/?flask=wild-") and tab.address() != first
}

test "for someone who prefers less motion, the first screen is a finished slab" {
  tab = open_blank_tab()
  tab.set_reduced_motion(true)
  tab.set_frame_rate(1)
  tab.visit("/")
  for _ in 0..2 {
    wait(3s)
    expect mineral_of(color_at(tab, the_flask(), Point { x: -40.0, y: 30.0 })) == :amethyst
  }
}
