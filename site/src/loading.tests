// Opening a cabinet that an earlier release saved, or that was damaged in storage.
import json
import test_tabs { BrowserTab, css, wait }
import ./helpers { open_page, seed_states, tiles, waste_the_flask }
import ./rules/pins { claiming, old_cabinet, old_collection }

with test_tabs

test "a cabinet that an earlier release saved still opens" {
  tab = open_page("/?flask=1")
  tab.store(:local, "cabinet", old_cabinet)
  tab.reload()
  expect tiles(tab).filter(text => text != "Still liquid")
    == ["Cloudy · 3 of 6 flecks", "Cloudy · 3 of 21 flecks", "Fine · 17 of 20 flecks"]
  expect tab.texts(css(".tile .title"))[12] == "No. 6"
}

test "a damaged cabinet doesn't stop the game" {
  tab = open_page("/?flask=1")
  tab.store(:local, "cabinet", `{"slabs":{"1":{"crystals":"?"}}}`)
  tab.reload()
  tab.press("space")
  expect tiles(tab)[0] == "Still liquid" and seed_states(tab)[0] == "Ruby, dropped"
}

// Opens a cabinet that has this text for the first lesson's slab, and a sound slab for the last.
fn open_tampered(slab: Str) -> BrowserTab {
  saved = old_collection().slabs["12"]
  tab = open_page("/?flask=1")
  tab.store(:local, "cabinet", `{"slabs":{"1":` + slab + `,"12":` + json.encode(saved) + `}}`)
  tab.reload()
  wait(500ms)
  tab
}

test "a stored 99 of 0 flecks isn't shown, can be beaten, and costs no other slab" {
  set_time_limit(120s)
  tab = open_tampered(`{"crystals":[],"flecks":[],"caught":99}`)
  expect tiles(tab)[0] == "Still liquid" and tab.is_visible("0 of 12 flawless")
  waste_the_flask(tab)
  expect tiles(tab)[0] == "Cloudy · 3 of 6 flecks" and tiles(tab)[11] == "Cloudy · 3 of 21 flecks"
}

test "a stored score that isn't its slab's is put right" {
  set_time_limit(120s)
  tab = open_tampered(json.encode(claiming(each(0, 6, 99))))
  expect tiles(tab)[0] == "Cloudy · 3 of 6 flecks" and tab.is_visible("0 of 12 flawless")
}

test "a false score that has never been on the screen doesn't turn a new slab away" {
  set_time_limit(120s)
  slabs = List.filled_by(
    80,
    i => `"wild-` + "{i}" + `":` + json.encode(claiming(if i == 0 { 6 } else { 3 })),
  )
  tab = open_page("/?flask=wild-0")
  tab.store(:local, "cabinet", `{"slabs":{` + slabs.join(",") + "}}")
  wait(500ms)
  expect tiles(tab).last() == "Flawless · 6 of 6 flecks"
  waste_the_flask(tab)
  wait(10s)
  expect tiles(tab).last() == "Cloudy · 4 of 20 flecks"
}

test "a slab that can't be read costs no other, then or at the next save" {
  set_time_limit(120s)
  damaged = json.encode(claiming(3)).replace("ruby", "opal")
  tab = open_tampered(damaged)
  expect tiles(tab)[0] == "Still liquid" and tiles(tab)[11] == "Cloudy · 3 of 21 flecks"
  waste_the_flask(tab)
  tab.reload()
  expect tiles(tab)[0] == "Cloudy · 3 of 6 flecks" and tiles(tab)[11] == "Cloudy · 3 of 21 flecks"

  // The text that held it is put aside, in case another version of the game can read it.
  expect tab.stored(:local, "cabinet.replaced") is some(text) and text.contains(damaged)
}

test "a slab that's saved under another spelling of a flask's name doesn't show that flask twice" {
  tab = open_page("/?flask=1")
  tab.store(:local, "cabinet", old_cabinet.replace(`"12":`, `"wild-06":`))
  expect tab.texts(css(".tile .title"))[12..] == ["No. 6"]
}
