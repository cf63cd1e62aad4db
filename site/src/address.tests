// Links to flasks, the ways to open one, and the browser's history.
import test_tabs { css, wait }
import ./helpers { open_page, press_at, score, seed_states, starred, wait_until_solid }

with test_tabs

test "opening the flask that's already open starts it over, and adds nothing to the history" {
  set_time_limit(120s)
  tab = open_page("/?flask=2")
  tab.click("Daily")
  wait(1s)
  fresh = seed_states(tab)
  tab.press("space")
  expect fresh[0].ends_with("next") and seed_states(tab)[0].ends_with("dropped")
  wait(1s)
  tab.click("Daily")
  expect seed_states(tab) == fresh
  tab.back()
  expect tab.address() == "/?flask=2" and tab.is_visible("Head Start")
}

test "a link that spells a flask's name another way is kept and shared under the usual one" {
  set_time_limit(120s)
  tab = open_page("/?flask=wild-06")
  press_at(tab, [151, 239, 347, 458, 565])
  wait_until_solid()
  expect score(tab) == "20 of 20 caught"
  expect tab.texts(css(".tile .title"))[12..] == ["No. 6"] and starred(tab) == ["No. 6"]
  tab.click("Copy link")
  expect tab.copied() is some(link) and link.ends_with("/?flask=wild-6")
}
