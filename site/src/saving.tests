// Saving from two tabs, and saving again after storage has been full.
import json
import random
import test_tabs { BrowserTab, css }
import ./helpers {
  cabinet_note, open_page, press_at, saved_cabinet, saved_slab, slab_of, starred, store_slabs,
  tiles, wait_until_solid, waste_the_flask,
}
import ./rules/collection { Collection }
import ./rules/level { Level }

with test_tabs

test "two tabs that finish together keep both slabs" {
  set_time_limit(120s)
  (one, other) = (open_page("/?flask=1"), open_page("/?flask=wild-7"))
  press_at(one, [0, 0])
  waste_the_flask(other)
  for tab in [one, other] {
    expect tiles(tab).size == 13 and tiles(tab).count(text => text != "Still liquid") == 2
    expect tab.texts(css(".tile .title"))[12] == "No. 7"
  }
}

test "once there's room, an offer stores the tab's unsaved slabs, and keeps the other tab's" {
  set_time_limit(120s)
  tab = open_page("/?flask=2")
  tab.set_storage_full(true)
  press_at(tab, [207, 297])
  tab.press("n")
  press_at(tab, [290, 420, 450])
  expect tiles(tab)[2] == "Cloudy · 6 of 9 flecks" and tab.stored(:local, "cabinet") is none
  tab.set_storage_full(false)
  other = open_page("/?flask=3")
  press_at(other, [290, 371, 450])
  other.close()
  tab.press("n")
  press_at(tab, [257, 366, 428])
  wait_until_solid()
  expect cabinet_note(tab) == ["This slab is now in your cabinet."]
  for _ in 0..2 {
    expect tiles(tab)[1..4]
      == ["Flawless · 10 of 10 flecks", "Flawless · 9 of 9 flecks", "Flawless · 12 of 12 flecks"]
    expect starred(tab) == ["Head Start", "Three Corners", "The Blade"]
    tab.reload()
  }
}

data Try { level: Level, presses: List<Int>, earns_star: Bool = false }

// A hasty try drops all its seeds on one tick, so it wastes all but the first.
const hasty_first = Try { level: :lesson(1), presses: [0, 0] }
const hasty_second = Try { level: :lesson(2), presses: [0, 0] }
const hasty_third = Try { level: :lesson(3), presses: [0, 0, 0] }
const starred_second = Try { level: :lesson(2), presses: [207, 297], earns_star: true }

// For each flask, some of these tie and some are better.
const tries: List<Try> = [
  hasty_first,
  Try { ..hasty_first, presses: [30, 30] },
  hasty_second,
  Try { ..hasty_second, presses: [30, 30] },
  starred_second,
  Try { ..starred_second, presses: [207, 299] },
  hasty_third,
  Try { ..hasty_third, presses: [30, 30, 30] },
]

fn play(tab: BrowserTab, one: Try) {
  tab.press_in(css(".tile", showing: one.level.title()), "enter")
  press_at(tab, one.presses)
}

test "as room comes and goes, two tabs store what they would have if each had waited for room" {
  set_time_limit(240s)
  random_seed = each(0..4)
  var rng = random.new(random_seed)
  tabs = [open_page("/?flask=1"), open_page("/?flask=1")]
  var model = Collection {}, waiting = [List<Try>(), List<Try>()]
  for step in 0..10 {
    // Both tabs begin with a failure, and end with room.
    is_turn = step is 0 | 1 | 8 | 9
    who = if is_turn { step % 2 } else { rng.below(2) }
    is_full = if is_turn { step < 2 } else { rng.below(2) == 0 }
    (tab, next) = (tabs[who], tries[rng.below(tries.size)])
    tab.set_storage_full(is_full)
    play(tab, next)
    waiting[who].push(next)
    if not is_full {
      for one in replace(edit waiting[who], []) {
        (slug, slab) = (one.level.slug(), slab_of(one.level, one.presses))
        if slab.caught > (model.slabs.get(slug)?.caught else -1) { model.slabs[slug] = slab }
        if one.earns_star { model.stars.add(slug) }
      }

      expect tiles(tab)[..3]
        == ["1", "2", "3"].map(slug => model.slabs.get(slug)?.summary() else "Still liquid")
      expect starred(tab).size == model.stars.size
    }

    expect saved_cabinet(tab) == model
  }
}

test "saving again doesn't bring back a slab or a star that another tab has discarded" {
  set_time_limit(120s)
  tab = open_page("/?flask=1")
  play(tab, starred_second)
  tab.set_storage_full(true)
  play(tab, hasty_first)
  tab.set_storage_full(false)
  other = open_page("/?flask=1")
  other.click("Look at Head Start")
  other.click("Discard")
  play(tab, hasty_third)
  expect saved_cabinet(tab).slabs.keys() == ["1", "3"] and saved_cabinet(tab).stars.is_empty()
  expect tiles(tab)[1] == "Still liquid"
}

test "a discard that couldn't be stored is stored later, unless another tab has saved since" {
  set_time_limit(120s)
  tab = open_page("/?flask=1")
  play(tab, hasty_first)
  tab.set_storage_full(true)
  tab.click("Look at First Frost")
  tab.click("Discard")
  tab.set_storage_full(false)
  better = slab_of(:lesson(1), [271, 420])
  has_saved = each(false, true)
  if has_saved { store_slabs(tab, [(:lesson(1), better)]) }
  play(tab, hasty_second)
  expect saved_slab(tab, :lesson(2)) == slab_of(:lesson(2), [0, 0])
  expect saved_slab(tab, :lesson(1)) == if has_saved { some(better) } else { none }
}

test "a swap that couldn't be stored is stored later, unless another tab has saved since" {
  set_time_limit(120s)
  (first, second) = ([271, 420], [271, 480])
  tab = open_page("/?flask=1")
  press_at(tab, first)
  tab.press("r")
  press_at(tab, second)
  wait_until_solid()
  tab.set_storage_full(true)
  tab.click("Keep this one instead")
  expect cabinet_note(tab) == ["This browser couldn't store the slab. Save its picture to keep it."]
  tab.set_storage_full(false)
  has_saved = each(false, true)
  if has_saved {
    other = open_page("/?flask=3")
    press_at(other, [290, 371, 450])
    other.close()
  }

  tab.press("n")
  press_at(tab, [207, 297])
  tab.reload()
  expect saved_slab(tab, :lesson(1)) == slab_of(:lesson(1), if has_saved { first } else { second })
  third = if has_saved { "Flawless · 9 of 9 flecks" } else { "Still liquid" }
  expect tiles(tab)[..3] == ["Flawless · 6 of 6 flecks", "Flawless · 10 of 10 flecks", third]
}

test "saving again still puts aside text that was damaged meanwhile" {
  set_time_limit(120s)
  (text, key) = each(("[]", "cabinet.unread"), (`{"slabs":{"4":"?"}}`, "cabinet.replaced"))
  tab = open_page("/?flask=1")
  tab.set_storage_full(true)
  play(tab, hasty_first)
  tab.set_storage_full(false)
  tab.store(:local, "cabinet", text)
  play(tab, hasty_second)
  expect saved_cabinet(tab).slabs.keys() == ["1", "2"] and tab.stored(:local, key) == text
}

// Chromium lets a site store this many characters, counting the keys.
const quota = 5 * 1024 * 1024

fn leave_room(tab: BrowserTab, characters: Int) {
  tab.store(:local, "x", "x".repeat(quota - 1 - characters))
}

test "a slab is stored if there's room for it, even if there's none for the tab's unsaved ones" {
  set_time_limit(120s)
  tab = open_page("/?flask=2")
  leave_room(tab, 0)
  play(tab, starred_second)
  expect tab.stored(:local, "cabinet") is none

  // The second lesson's slab is the larger, so this isn't enough for both.
  leave_room(tab, 2 * json.encode(slab_of(:lesson(1), [0, 0])).size)
  play(tab, hasty_first)
  wait_until_solid()
  expect saved_cabinet(tab).slabs.keys() == ["1"] and starred(tab) == ["Head Start"]
  expect cabinet_note(tab) == ["This slab is now in your cabinet."]
  tab.store(:local, "x", none)
  play(tab, hasty_third)
  expect saved_cabinet(tab).slabs.size == 3 and saved_cabinet(tab).has_star(:lesson(2))
}
