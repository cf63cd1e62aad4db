// What's in view as a try or a demonstration starts.
import test_tabs { BrowserTab, css }
import ./helpers {
  middle_of, open_page, press_at, scroll_to, scrolled, seed_states, tap_at, the_flask,
  wait_until_solid,
}

with test_tabs

// From the top of the flask or the main button to the bottom of either.
fn game_span(tab: BrowserTab) -> (F64, F64) {
  (flask, button) = (tab.bounding_box(the_flask()), tab.bounding_box(css("#drop")))
  (min(flask.y, button.y), max(flask.y + flask.height, button.y + button.height))
}

fn shows_game(tab: BrowserTab, height: Int) -> Bool {
  (top, bottom) = game_span(tab)
  top >= 0.0 and bottom <= F64(height)
}

fn scroll_to_last_line(tab: BrowserTab, height: Int) {
  verdict = tab.bounding_box(css(".verdict"))
  scroll_to(tab, scrolled(tab) + (verdict.y + verdict.height).ceil() - F64(height))
}

test "on a short phone, Try again shows the flask and its button, even after a tie" {
  set_time_limit(120s)
  tab = open_page("/?flask=5", width: 375, height: 553)
  for first in [218, 219] {
    press_at(tab, [first, 320, 500])
    wait_until_solid()
    scroll_to_last_line(tab, 553)
    tab.tap("Try again")
    expect shows_game(tab, 553)
  }
}

test "after Try again on a short phone, three quick taps on one spot take three seeds back" {
  set_time_limit(120s)
  tab = open_page("/?flask=7", width: 375, height: 553)
  press_at(tab, [224, 318, 441, 502])
  wait_until_solid()
  scroll_to_last_line(tab, 553)
  tab.tap("Try again")
  expect shows_game(tab, 553)
  press_at(tab, [224, 318, 441])
  spot = middle_of(tab, "Take back")
  for _ in 0..3 { tap_at(tab, spot) }
  expect seed_states(tab)[..3] == ["Citrine, next", "Amethyst, waiting", "Emerald, waiting"]
}
