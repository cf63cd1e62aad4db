// A double click or tap whose first half opens a flask or starts a try.
import test_tabs { BrowserTab, css, wait }
import ./helpers { open_page, press_at, seed_states, the_flask, wait_until_solid }

with test_tabs

fn switched_on(tab: BrowserTab) -> List<Text> { tab.texts(css(`[aria-pressed="true"]`)) }

fn double_click_then_space(tab: BrowserTab, target: Str) {
  tab.double_click(target)
  wait(1s)
  tab.press("space")
}

test "after a double click on Play, Space drops the ruby" {
  set_time_limit(120s)
  tab = open_page("/", width: 1366, height: 768)
  double_click_then_space(tab, "Play")
  expect seed_states(tab) == ["Ruby, dropped", "Sapphire, next"] and switched_on(tab) == ["Hints"]
}

test "after a double click on Try again or Next flask, Space drops the first seed" {
  set_time_limit(120s)
  (target, seeds) = each(
    ("Try again", "Citrine, dropped; Ruby, next"),
    ("Next flask", "Sapphire, dropped; Citrine, next; Ruby, waiting"),
  )

  tab = open_page("/?flask=2", width: 1366, height: 768)
  press_at(tab, [207, 297])
  wait_until_solid()
  double_click_then_space(tab, target)
  expect seed_states(tab).join("; ") == seeds and switched_on(tab).is_empty()
}

test "a double click on a tile drops nothing, and one on the flask then drops two seeds" {
  set_time_limit(120s)
  tab = open_page("/?flask=2", width: 1366, height: 768)
  tab.click("Cabinet")
  tab.double_click(css(".tile", showing: "The Blade"))
  expect tab.address() == "/?flask=4" and seed_states(tab)[0] == "Ruby, next"
  wait(1s)
  tab.double_click(the_flask())
  expect seed_states(tab) == ["Ruby, dropped", "Emerald, wasted", "Citrine, next"]
}

test "a double click on the first screen's flask opens the first lesson, and drops nothing" {
  set_time_limit(120s)
  tab = open_page("/", width: 1366, height: 768)
  tab.double_click(the_flask())
  expect tab.is_visible("First Frost") and seed_states(tab) == ["Ruby, next", "Sapphire, waiting"]
}
