import test_tabs { css, role, wait }
import ./helpers {
  color_at, download_picture, mineral_of, open_page, open_with_slabs, press_at, saved_slab,
  seed_states, wait_until_solid,
}
import ./rules/level { Level }
import ./rules/point { Point }

with test_tabs

test "a slab opens large, and the game waits meanwhile" {
  tab = open_with_slabs("/?flask=1", [:lesson(3)])
  tab.click("Look at Three Corners")
  wait(250ms)
  expect tab.texts(css("dialog h2, dialog p")) == ["Three Corners", "Flawless · 9 of 9 flecks"]
  puzzle = Level.lesson(3).puzzle()
  spots = puzzle.solution.map(tick => puzzle.setup.route.point_at(tick) + Point { x: 1.0, y: 3.0 })
  colors = spots.map(spot => mineral_of(color_at(tab, role(:img, "The slab"), spot)))
  expect colors == [some(:sapphire), some(:citrine), some(:ruby)]
  tab.press("escape")
  expect tab.is_visible("Paused") and seed_states(tab)[0] == "Ruby, next"
}

test "the slab that was just finished can be saved as a picture" {
  set_time_limit(120s)
  tab = open_page("/?flask=2")
  press_at(tab, [0, 60])
  wait_until_solid()
  picture = download_picture(tab)
  expect picture.name == "seeds-in-the-flask-2.png" and picture.body[1..4] == "PNG".bytes
  expect picture.body.be32(16) == 1800 and picture.body.be32(20) == 2100
}

test "a copied link opens the slab's flask, and not the one being played" {
  tab = open_with_slabs("/?flask=1", [:wild(42)])
  tab.click("Look at No. 42")
  tab.click("Copy link")
  link = tab.copied() else ""
  expect link.starts_with("http") and link.ends_with("/?flask=wild-42")
}

test "a discarded slab can be brought back" {
  tab = open_with_slabs("/?flask=1", [:wild(42), :lesson(2)])
  tab.click("Look at No. 42")
  tab.click("Discard")
  expect tab.count(css(".tile")) == 12 and tab.count(role(:dialog)) == 0
  tab.click("Undo")
  expect tab.count(css(".tile")) == 13 and tab.count(css(".tile canvas")) == 2
  expect tab.count(role(:dialog)) == 0
}

test "Undo doesn't cost the player an equally good slab that they've finished meanwhile" {
  set_time_limit(120s)
  tab = open_with_slabs("/?flask=1", [:lesson(1)])
  discarded = saved_slab(tab, :lesson(1))

  // Both presses are a little late, at 275 and 430, which gives another flawless slab.
  press_at(tab, [275])
  tab.click("Look at First Frost")
  tab.click("Discard")
  tab.click("Carry on")
  press_at(tab, [430 - 275])
  wait(5s)
  newer = saved_slab(tab, :lesson(1))
  expect newer?.caught == 6 and newer != discarded
  tab.click("Undo")
  expect saved_slab(tab, :lesson(1)) == newer
}
