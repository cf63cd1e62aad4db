// A slab's large view, with Discard and Undo.
import test_tabs { css, role, wait }
import ./helpers { color_at, mineral_of, open_with_slabs, press_at, saved_slab, seed_states }
import ./rules/level { Level }
import ./rules/point { Point }

with test_tabs

test "a slab opens large, and the game waits meanwhile" {
  tab = open_with_slabs("/?flask=1", [:lesson(3)])
  tab.click("Look at Three Corners")
  wait(250ms)
  expect tab.texts(css("dialog h2, dialog p")) == ["Three Corners", "Flawless · 9 of 9 flecks"]
  puzzle = Level.lesson(3).puzzle()
  spots = puzzle.solution.map(tick => puzzle.setup.route.point_at(tick) + Point { x: 1.0, y: 3.0 })
  colors = spots.map(spot => mineral_of(color_at(tab, role(:img, "The slab"), spot)))
  expect colors == [some(:sapphire), some(:citrine), some(:ruby)]
  tab.press("escape")
  expect tab.is_visible("Paused") and seed_states(tab)[0] == "Ruby, next"
}

test "a discarded slab can be brought back" {
  tab = open_with_slabs("/?flask=1", [:wild(42), :lesson(2)])
  tab.click("Look at No. 42")
  tab.click("Discard")
  expect tab.count(css(".tile")) == 12 and tab.count(role(:dialog)) == 0
  tab.click("Undo")
  expect tab.count(css(".tile")) == 13 and tab.count(css(".tile canvas")) == 2
  expect tab.count(role(:dialog)) == 0
}

test "Undo doesn't cost the player an equally good slab that they've finished meanwhile" {
  set_time_limit(120s)
  tab = open_with_slabs("/?flask=1", [:lesson(1)])
  discarded = saved_slab(tab, :lesson(1))

  // Both presses are a little late, at 275 and 430, which gives another flawless slab.
  press_at(tab, [275])
  tab.click("Look at First Frost")
  tab.click("Discard")
  tab.click("Carry on")
  press_at(tab, [430 - 275])
  wait(5s)
  newer = saved_slab(tab, :lesson(1))
  expect newer?.caught == 6 and newer != discarded
  tab.click("Undo")
  expect saved_slab(tab, :lesson(1)) == newer
}
