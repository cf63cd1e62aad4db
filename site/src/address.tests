// Links to flasks, the ways to open one, and the browser's history.
import test_tabs { css, open_blank_tab, role, wait }
import ./helpers {
  open_page, press_at, saved_slab, score, seed_states, slab_of, starred, wait_until_solid,
}
import ./rules/level { Level }

with test_tabs

test "opening the flask that's already open starts it over, and adds nothing to the history" {
  set_time_limit(120s)
  tab = open_page("/?flask=2")
  tab.click("Daily")
  wait(1s)
  fresh = seed_states(tab)
  tab.press("space")
  expect fresh[0].ends_with("next") and seed_states(tab)[0].ends_with("dropped")
  wait(1s)
  tab.click("Daily")
  expect seed_states(tab) == fresh
  tab.back()
  expect tab.address() == "/?flask=2" and tab.is_visible("Head Start")
}

test "a link that spells a flask's name another way is kept and shared under the usual one" {
  set_time_limit(120s)
  tab = open_page("/?flask=wild-06")
  press_at(tab, [151, 239, 347, 458, 565])
  wait_until_solid()
  expect score(tab) == "20 of 20 caught"
  expect tab.texts(css(".tile .title"))[12..] == ["No. 6"] and starred(tab) == ["No. 6"]
  tab.click("Copy link")
  expect tab.copied() is some(link) and link.ends_with("/?flask=wild-6")
}

// The page makes its puzzles in JavaScript, and the other tests make theirs in native code.
test "a link opens the flask that's pinned for it, and the page plays it cell for cell" {
  set_time_limit(120s)
  level = Level.from_slug(each("2027-01-09", "wild-4821")) else panic("it's a level")
  tab = open_page("/?flask={level.slug()}")
  press_at(tab, level.puzzle().solution)
  wait_until_solid()
  expect saved_slab(tab, level) == slab_of(level, level.puzzle().solution)
}

test "a broken link leads to the first screen, which says so" {
  tab = open_page("/?flask=13")
  expect tab.texts(role(:alert)) == ["That link doesn't lead to a flask."]
  tab.click("Seeds in the Flask")
  expect tab.count(role(:alert)) == 0 and tab.is_visible("Play")
}

test "the daily flask goes by the player's own date" {
  // The tests' clock starts at 09:00 UTC on 1 March.
  tab = open_blank_tab()
  tab.set_time_zone("Pacific/Honolulu")
  tab.visit("/")
  tab.click("Daily")
  expect tab.address() == "/?flask=2027-02-28" and tab.is_visible("28 February 2027")
}

test "Wild gives a new flask each time" {
  set_time_limit(120s)
  tab = open_page("/")
  tab.click("Wild")
  first = tab.address()
  wait(1s)
  tab.click("Wild")
  expect first.starts_with("/?flask=wild-") and tab.address() != first
}
