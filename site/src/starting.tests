// What's in view as a try or a demonstration starts.
import test_tabs { BrowserTab, css, wait }
import ./helpers {
  Screen, hears_keys_on_time, middle_of, open_page, press_at, scroll_to, scrolled, seed_states,
  shortest_phone, shows_whole, shows_whole_flask, sideways_phone, tap_at, the_flask,
  wait_until_solid,
}

with test_tabs

// From the top of the flask or the main button to the bottom of either.
fn game_span(tab: BrowserTab) -> (F64, F64) {
  (flask, button) = (tab.bounding_box(the_flask()), tab.bounding_box(css("#drop")))
  (min(flask.y, button.y), max(flask.y + flask.height, button.y + button.height))
}

fn shows_game(tab: BrowserTab, screen: Screen) -> Bool {
  shows_whole_flask(tab, screen) and shows_whole(tab, css("#drop"), screen)
}

fn scroll_to_last_line(tab: BrowserTab, screen: Screen) {
  verdict = tab.bounding_box(css(".verdict"))
  scroll_to(tab, scrolled(tab) + (verdict.y + verdict.height).ceil() - F64(screen.1))
}

test "on a short phone, Try again shows the flask and its button, even after a tie" {
  set_time_limit(120s)
  tab = open_page("/?flask=5", on: shortest_phone)
  for first in [218, 219] {
    press_at(tab, [first, 320, 500])
    wait_until_solid()
    scroll_to_last_line(tab, shortest_phone)
    tab.tap("Try again")
    expect shows_game(tab, shortest_phone)
  }
}

test "after Try again on a short phone, three quick taps on one spot take three seeds back" {
  set_time_limit(120s)
  tab = open_page("/?flask=7", on: shortest_phone)
  press_at(tab, [224, 318, 441, 502])
  wait_until_solid()
  scroll_to_last_line(tab, shortest_phone)
  tab.tap("Try again")
  expect shows_game(tab, shortest_phone)
  press_at(tab, [224, 318, 441])
  spot = middle_of(tab, "Take back")
  for _ in 0..3 { tap_at(tab, spot) }
  expect seed_states(tab)[..3] == ["Citrine, next", "Amethyst, waiting", "Emerald, waiting"]
}

// The first two have room for the flask and its button, and the others only for the flask.
const screens: List<Screen> = [shortest_phone, sideways_phone, (375, 380), (480, 280)]

fn expect_fresh_and_in_view(tab: BrowserTab, screen: Screen) {
  expect seed_states(tab)[0].ends_with("next") and hears_keys_on_time(tab)
  (top, bottom) = game_span(tab)
  expect shows_whole_flask(tab, screen)
  expect shows_game(tab, screen) or bottom - top > F64(screen.1)
}

// The ways to start that a control or a key gives, and that stay in the same flask.
type Again = start_over | key_r | show_me | my_turn | my_turn_by_mouse | my_turn_by_key | own_tile

fn start_again(tab: BrowserTab, way: Again, offset: F64) {
  if way is :my_turn | :my_turn_by_mouse | :my_turn_by_key { tab.click("Show me") }
  wait(1s)
  scroll_to(tab, offset)
  match way {
    :start_over => tab.press_in("Start over", "enter")
    :key_r => tab.press("r")
    :show_me => tab.tap("Show me")
    :my_turn => tab.tap("My turn")
    :my_turn_by_mouse => tab.click(the_flask())
    :my_turn_by_key => tab.press("space")
    :own_tile => tab.tap(css(".tile", showing: "Head Start"))
  }
}

test "each way to start again shows the flask, and its button if that fits, from above or below" {
  set_time_limit(180s)
  screen = each(screens)
  tab = open_page("/?flask=2", on: screen)
  for way in Again.all {
    for offset in [0.0, 260.0] {
      start_again(tab, way, offset)
      expect_fresh_and_in_view(tab, screen)
    }
  }
}

test "starting again doesn't scroll while the flask and its button are in view" {
  set_time_limit(180s)
  tab = open_page("/?flask=2", on: shortest_phone)
  scroll_to(tab, 0.0)
  (top, _) = game_span(tab)

  // These leave the row of controls in view too, and the second leaves no gap above the flask.
  for offset in [100.0, top.floor()] {
    for way in Again.all.filter(way => way != :own_tile) {
      start_again(tab, way, offset)
      expect scrolled(tab) == offset
    }
  }
}

type Opening = link | play | next | tile | daily | back | forward | reload

test "each way to open a flask shows it, and its button if that fits" {
  set_time_limit(180s)
  screen = each(screens)
  tab = open_page("/?flask=2", on: screen)
  for way in Opening.all {
    if way == :play { tab.visit("/") }
    wait(1s)
    scroll_to(tab, 900.0)
    match way {
      :link => tab.visit("/?flask=7#cabinet")
      :play => tab.tap("Play")
      :next => tab.press("n")
      :tile => tab.tap(css(".tile", showing: "Kite Weather"))
      :daily => tab.tap("Daily")
      :back => tab.back()
      :forward => tab.forward()
      :reload => tab.reload()
    }

    wait(250ms)
    expect_fresh_and_in_view(tab, screen)
  }
}

test "on a short phone, the first screen opens with its demonstration and Play in view" {
  tab = open_page("/", on: shortest_phone)
  expect shows_whole_flask(tab, shortest_phone) and shows_whole(tab, "Play", shortest_phone)
  expect tab.is_focused("Play")
}
