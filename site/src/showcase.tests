// The demonstration on the first screen.
import math { tau }
import test_tabs { BrowserTab, css, open_blank_tab, wait }
import ./helpers { color_at, mineral_of, open_page, the_flask }
import ./rules/level { Level }
import ./rules/point { Point }

with test_tabs

// How many of twelve spots around the flask's edge are painted as crystal.
fn solid_spots(tab: BrowserTab) -> Int {
  spots = List.filled_by(12, hour => Point.polar(58.0, tau * F64(hour) / 12.0))
  spots.count(spot => mineral_of(color_at(tab, the_flask(), spot)) is not none)
}

test "left alone, the first screen's flask sets, and then its demonstration starts over" {
  set_time_limit(120s)
  tab = open_page("/")
  wait(9s)
  expect solid_spots(tab) == 12
  wait(1s)
  expect solid_spots(tab) == 0

  // By now the first seed has fallen again, and has had a second or so to grow.
  wait(4500ms)
  puzzle = Level.wild(3).puzzle()
  spot = puzzle.setup.route.point_at(puzzle.solution[0]) + Point { y: 1.5 }
  expect mineral_of(color_at(tab, the_flask(), spot)) == puzzle.setup.seeds[0].mineral
  expect tab.stored(:local, "cabinet") is none and tab.count(css(".tile canvas")) == 0
}

test "the demonstration on the first screen adds nothing to the cabinet" {
  set_time_limit(120s)
  tab = open_page("/")
  wait(22s)
  expect tab.count(css(".tile canvas")) == 0 and tab.is_visible("Play")
}

test "the demonstration on the first screen can't be taken over, even with the page in focus" {
  tab = open_page("/")
  tab.click(css(".welcome h2"))
  tab.press("space")
  expect tab.address() == "/?flask=1" and tab.is_visible("Drop the ruby")
}

test "for someone who prefers less motion, the first screen is a finished slab" {
  tab = open_blank_tab()
  tab.set_reduced_motion(true)
  tab.set_frame_rate(1)
  tab.visit("/")
  for _ in 0..2 {
    wait(3s)
    expect mineral_of(color_at(tab, the_flask(), Point { x: -40.0, y: 30.0 })) == :amethyst
  }
}
