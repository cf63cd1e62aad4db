// Which tries earn a star, and where it shows.
import json
import test_tabs { BrowserTab, css, wait }
import ./helpers {
  carry_on, open_page, press_at, saved_slab, slab_of, starred, store_slabs, tiles, wait_until_solid,
}
import ./rules/level { Level }

with test_tabs

fn count(tab: BrowserTab) -> Text { tab.texts(css("#cabinet header p")).join("") }

test "a star is earned in slow motion as the last seed falls, and outlasts going back" {
  set_time_limit(120s)
  tab = open_page("/?flask=5")
  tab.click("Slow")
  press_at(tab, [2 * 218, 2 * 320, 2 * 382])
  tab.press("z")
  expect tiles(tab)[4] == "Flawless · 12 of 12 flecks" and starred(tab) == ["Kite Weather"]
  carry_on(tab, 2 * 320, [2 * 500])
  wait_until_solid()
  expect tab.texts(css(".verdict h3")) == ["Cloudy"] and tab.count(css(".aid")) == 0
  tab.reload()
  expect saved_slab(tab, :lesson(5)) == slab_of(:lesson(5), [218, 320, 382])
  expect starred(tab) == ["Kite Weather"] and count(tab) == "1 of 12 flawless, 1 unaided"
}

test "a star belongs to the flask, through a tie, a swap, a discard and Undo" {
  set_time_limit(120s)
  (first, second) = (slab_of(:lesson(1), [271, 420]), slab_of(:lesson(1), [271, 480]))
  tab = open_page("/?flask=1")
  press_at(tab, [271, 420])
  wait_until_solid()
  expect tab.is_visible("Hints was on, so this try wasn't unaided.")
  expect starred(tab).is_empty() and count(tab) == "1 of 12 flawless"
  tab.click("Try again")
  tab.click("Hints")
  press_at(tab, [271, 480])
  wait_until_solid()
  expect saved_slab(tab, :lesson(1)) == first and starred(tab) == ["First Frost"]
  tab.click("Keep this one instead")
  expect saved_slab(tab, :lesson(1)) == second and starred(tab) == ["First Frost"]
  tab.click("Look at First Frost")
  expect tab.texts(css(".star")) == ["Unaided", "Unaided"] and tab.count(css("dialog .star")) == 1
  tab.click("Discard")
  expect starred(tab).is_empty() and count(tab) == "0 of 12 flawless"
  tab.click("Undo")
  expect saved_slab(tab, :lesson(1)) == second and starred(tab) == ["First Frost"]
}

test "a glance at Hints between presses costs the star, and one after the last doesn't" {
  set_time_limit(120s)
  tab = open_page("/?flask=5")
  press_at(tab, [218])
  tab.press("h")
  tab.press("h")
  press_at(tab, [320 - 218, 382 - 218])
  kept = saved_slab(tab, :lesson(5))
  expect kept == slab_of(:lesson(5), [218, 320, 382]) and starred(tab).is_empty()
  tab.press("r")
  press_at(tab, [218, 320, 382])
  tab.press("h")
  wait_until_solid()
  expect saved_slab(tab, :lesson(5)) == kept and starred(tab) == ["Kite Weather"]
  expect tab.is_visible("This try was unaided.")
}

test "a cabinet from before there were stars opens with the same pictures, and no star" {
  slab = slab_of(:lesson(1), [271, 420])
  tab = open_page("/?flask=2")
  tab.store(:local, "cabinet", `{"slabs":{"1":` + json.encode(slab) + "}}")
  tab.reload()
  expect tiles(tab)[0] == "Flawless · 6 of 6 flecks" and saved_slab(tab, :lesson(1)) == slab
  expect starred(tab).is_empty() and count(tab) == "1 of 12 flawless"
  tab.click("Look at First Frost")
  expect tab.count(css("dialog")) == 1 and not tab.is_visible("Unaided")
}

test "a daily or wild flask earns a star too, pauses and all, but only lessons are counted" {
  set_time_limit(120s)
  level = Level.from_slug(each("2027-01-09", "wild-4821")) else panic("it's a level")
  solution = level.puzzle().solution
  tab = open_page("/?flask={level.slug()}")
  press_at(tab, solution[..1])
  tab.press("p")
  wait(1s)
  carry_on(tab, solution[0], solution[1..])
  tab.reload()
  expect starred(tab) == [level.title()] and count(tab) == "0 of 12 flawless"
}

test "two tabs that are played at once keep both their stars" {
  set_time_limit(120s)
  (one, other) = (open_page("/?flask=2"), open_page("/?flask=1"))
  other.press("h")
  press_at(one, [207])
  press_at(other, [271 - 207])
  press_at(one, [297 - 271])
  press_at(other, [420 - 297])
  for tab in [one, other] { expect count(tab) == "2 of 12 flawless, 2 unaided" }
}

test "Undo brings back a star that this tab hadn't heard of when it discarded the slab" {
  slab = slab_of(:lesson(1), [271, 420])
  tab = open_page("/?flask=2")
  store_slabs(tab, [(:lesson(1), slab)])
  tab.click("Look at First Frost")
  with_star = `{"stars":["1"],"slabs":{"1":` + json.encode(slab) + "}}"
  tab.store(:local, "cabinet", with_star, is_heard: false)
  tab.click("Discard")
  tab.click("Undo")
  expect starred(tab) == ["First Frost"]
}
