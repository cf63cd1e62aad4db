import json
import test_tabs { BrowserTab, css, wait }
import ./helpers {
  color_at, mineral_of, open_page, press_at, seed_states, solve, tiles, wait_until_solid,
}
import ./rules/collection { Collection, Slab }
import ./rules/level { Level }
import ./rules/pins { old_cabinet }
import ./rules/point { Point }

with test_tabs

fn waste_the_flask(tab: BrowserTab) {
  press_at(tab, [0, 0, 0, 0, 0])
  wait_until_solid()
}

test "a new player's cabinet is empty, and a tile opens its flask" {
  tab = open_page("/?flask=1")
  expect tiles(tab) == List.filled(12, Text("Still liquid"))
  expect tab.is_visible("0 of 12 flawless")
  tab.click(css(".tile", showing: "The Blade"))
  expect tab.address() == "/?flask=4" and tab.is_focused("Drop the ruby")
  expect tab.bounding_box(css(".masthead")).y == 0.0
}

test "the tile of the flask that's being played starts it over" {
  tab = open_page("/?flask=1")
  tab.press("space")
  tab.click(css(".tile", showing: "First Frost"))
  expect seed_states(tab) == ["Ruby, next", "Sapphire, waiting"]
}

test "a better slab replaces a worse one, but not the other way round, and it outlasts a reload" {
  set_time_limit(180s)
  tab = open_page("/?flask=1")
  waste_the_flask(tab)
  expect tiles(tab)[..2] == ["Cloudy · 3 of 6 flecks", "Still liquid"]
  expect tab.is_visible("0 of 12 flawless") and tab.is_visible("This slab is now in your cabinet.")
  tab.click("Try again")
  solve(tab, :lesson(1))
  tab.click("Try again")
  waste_the_flask(tab)
  expect tiles(tab)[0] == "Flawless · 6 of 6 flecks" and tab.is_visible("1 of 12 flawless")
  expect not tab.is_visible("This slab is now in your cabinet.")

  // The first slab was all ruby, so a sapphire shows that the picture has changed too.
  puzzle = Level.lesson(1).puzzle()
  spot = puzzle.setup.route.point_at(puzzle.solution[1]) + Point { x: 3.0, y: 4.0 }
  expect mineral_of(color_at(tab, css(".tile canvas"), spot)) == :sapphire
  tab.reload()
  wait(250ms)
  expect tiles(tab)[0] == "Flawless · 6 of 6 flecks"
  expect mineral_of(color_at(tab, css(".tile canvas"), spot)) == :sapphire
}

test "a demonstration's slab isn't kept" {
  set_time_limit(120s)
  tab = open_page("/?flask=1")
  tab.click("Show me")
  wait(22s)
  expect tab.is_visible("Like so") and tiles(tab)[0] == "Still liquid"
}

test "two tabs that finish together keep both slabs" {
  set_time_limit(120s)
  (one, other) = (open_page("/?flask=1"), open_page("/?flask=wild-7"))
  press_at(one, [0, 0])
  waste_the_flask(other)
  for tab in [one, other] {
    expect tiles(tab).size == 13 and tiles(tab).count(text => text != "Still liquid") == 2
    expect tab.texts(css(".tile .title"))[12] == "No. 7"
  }
}

test "a damaged cabinet doesn't stop the game" {
  tab = open_page("/?flask=1")
  tab.store(:local, "cabinet", `{"slabs":{"1":{"crystals":"?"}}}`)
  tab.reload()
  tab.press("space")
  expect tiles(tab)[0] == "Still liquid" and seed_states(tab)[0] == "Ruby, dropped"
}

test "a cabinet that an earlier release saved still opens" {
  tab = open_page("/?flask=1")
  tab.store(:local, "cabinet", old_cabinet)
  tab.reload()
  expect tiles(tab).filter(text => text != "Still liquid")
    == ["Cloudy · 3 of 6 flecks", "Cloudy · 3 of 21 flecks", "Fine · 17 of 20 flecks"]
  expect tab.texts(css(".tile .title"))[12] == "No. 6"
}

// Opens a cabinet that has this text for the first lesson's slab, and a sound slab for the last.
fn open_tampered(slab: Str) -> BrowserTab {
  saved = json.decode<Collection>(old_cabinet).slabs.get("12") else panic("it was saved")
  tab = open_page("/?flask=1")
  tab.store(:local, "cabinet", `{"slabs":{"1":` + slab + `,"12":` + json.encode(saved) + `}}`)
  tab.reload()
  wait(500ms)
  tab
}

// This slab really caught 3 of 6.
fn first_lesson_claiming(caught: Size) -> Text {
  saved = json.decode<Collection>(old_cabinet).slabs.get("1") else panic("it was saved")
  json.encode(Slab { ..saved, caught })
}

test "a stored 99 of 0 flecks isn't shown, can be beaten, and costs no other slab" {
  set_time_limit(120s)
  tab = open_tampered(`{"crystals":[],"flecks":[],"caught":99}`)
  expect tiles(tab)[0] == "Still liquid" and tab.is_visible("0 of 12 flawless")
  waste_the_flask(tab)
  expect tiles(tab)[0] == "Cloudy · 3 of 6 flecks" and tiles(tab)[11] == "Cloudy · 3 of 21 flecks"
}

test "a stored score that isn't its slab's is put right" {
  set_time_limit(120s)
  tab = open_tampered(first_lesson_claiming(each(0, 6, 99)))
  expect tiles(tab)[0] == "Cloudy · 3 of 6 flecks" and tab.is_visible("0 of 12 flawless")
}

test "a false score that has never been on the screen doesn't turn a new slab away" {
  set_time_limit(120s)
  slabs = List.filled_by(
    80,
    i => `"wild-` + "{i}" + `":` + first_lesson_claiming(if i == 0 { 6 } else { 3 }),
  )
  tab = open_page("/?flask=wild-0")
  tab.store(:local, "cabinet", `{"slabs":{` + slabs.join(",") + "}}")
  wait(500ms)
  expect tiles(tab).last() == "Flawless · 6 of 6 flecks"
  waste_the_flask(tab)
  wait(10s)
  expect tiles(tab).last() == "Cloudy · 4 of 20 flecks"
}

test "a slab is kept even if the last seed itself fills the last liquid cell" {
  set_time_limit(120s)
  tab = open_page("/?flask=12")
  press_at(tab, [60, 86, 87, 258, 424, 591, 1121])
  expect seed_states(tab)[6] == "Citrine, dropped" and tab.is_visible("Try again")
  wait(500ms)
  expect tiles(tab)[11] == "Cloudy · 6 of 21 flecks"
}

test "a slab that can't be read costs no other, then or at the next save" {
  set_time_limit(120s)
  damaged = first_lesson_claiming(3).replace("ruby", "opal")
  tab = open_tampered(damaged)
  expect tiles(tab)[0] == "Still liquid" and tiles(tab)[11] == "Cloudy · 3 of 21 flecks"
  waste_the_flask(tab)
  tab.reload()
  expect tiles(tab)[0] == "Cloudy · 3 of 6 flecks" and tiles(tab)[11] == "Cloudy · 3 of 21 flecks"

  // The text that held it is put aside, in case another version of the game can read it.
  expect tab.stored(:local, "cabinet.replaced") is some(text) and text.contains(damaged)
}

test "a slab that's saved under another spelling of a flask's name doesn't show that flask twice" {
  tab = open_page("/?flask=1")
  tab.store(:local, "cabinet", old_cabinet.replace(`"12":`, `"wild-06":`))
  expect tab.texts(css(".tile .title"))[12..] == ["No. 6"]
}

test "a slab that the last seed finishes is kept at once, even if there's no tick after it" {
  set_time_limit(120s)
  tab = open_page("/?flask=12")
  press_at(tab, [60, 86, 87, 258, 424, 591, 1121])
  tab.click("Try again")
  expect tiles(tab)[11] == "Cloudy · 6 of 21 flecks"
}
