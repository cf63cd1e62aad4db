// The cabinet's tiles, as a way to choose a flask.
import test_tabs { css }
import ./helpers { open_page, seed_states, tiles }

with test_tabs

test "a new player's cabinet is empty, and a tile opens its flask" {
  tab = open_page("/?flask=1")
  expect tiles(tab) == List.filled(12, Text("Still liquid"))
  expect tab.is_visible("0 of 12 flawless")
  tab.click(css(".tile", showing: "The Blade"))
  expect tab.address() == "/?flask=4" and tab.is_focused("Drop the ruby")
  expect tab.bounding_box(css(".masthead")).y == 0.0
}

test "the tile of the flask that's being played starts it over" {
  tab = open_page("/?flask=1")
  tab.press("space")
  tab.click(css(".tile", showing: "First Frost"))
  expect seed_states(tab) == ["Ruby, next", "Sapphire, waiting"]
}
