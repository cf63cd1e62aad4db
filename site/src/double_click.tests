// A double click or tap whose first half opens a flask or starts a try.
import test_tabs { BrowserTab, css, wait }
import ./helpers {
  click_at, laptop, middle_of, open_page, press_at, scroll_to, scrolled, seed_states, short_phone,
  small_laptop, switched_on, tap_at, the_flask, wait_until_solid,
}
import ./rules/point { Point }

with test_tabs

fn double_click_then_space(tab: BrowserTab, target: Str) {
  tab.double_click(target)
  wait(1s)
  tab.press("space")
}

test "after a double click on Play, Space drops the ruby" {
  set_time_limit(120s)
  tab = open_page("/", on: laptop)
  double_click_then_space(tab, "Play")
  expect seed_states(tab) == ["Ruby, dropped", "Sapphire, next"] and switched_on(tab) == ["Hints"]
}

test "after a double click on Try again or Next flask, Space drops the first seed" {
  set_time_limit(120s)
  (target, seeds) = each(
    ("Try again", "Citrine, dropped; Ruby, next"),
    ("Next flask", "Sapphire, dropped; Citrine, next; Ruby, waiting"),
  )

  tab = open_page("/?flask=2", on: laptop)
  press_at(tab, [207, 297])
  wait_until_solid()
  double_click_then_space(tab, target)
  expect seed_states(tab).join("; ") == seeds and switched_on(tab).is_empty()
}

test "a double click on a tile drops nothing, and one on the flask then drops two seeds" {
  set_time_limit(120s)
  tab = open_page("/?flask=2", on: laptop)
  tab.click("Cabinet")
  tab.double_click(css(".tile", showing: "The Blade"))
  expect tab.address() == "/?flask=4" and seed_states(tab)[0] == "Ruby, next"
  wait(1s)
  tab.double_click(the_flask())
  expect seed_states(tab) == ["Ruby, dropped", "Emerald, wasted", "Citrine, next"]
}

test "a double click on the first screen's flask opens the first lesson, and drops nothing" {
  set_time_limit(120s)
  tab = open_page("/", on: laptop)
  tab.double_click(the_flask())
  expect tab.is_visible("First Frost") and seed_states(tab) == ["Ruby, next", "Sapphire, waiting"]
}

test "of four quick clicks on the first screen's flask, the one after half a second drops a seed" {
  set_time_limit(120s)
  tab = open_page("/", on: laptop)
  spot = middle_of(tab, the_flask())
  for _ in 0..3 {
    click_at(tab, spot)
    expect tab.is_visible("First Frost") and seed_states(tab) == ["Ruby, next", "Sapphire, waiting"]
    wait(200ms)
  }

  click_at(tab, spot)
  expect seed_states(tab) == ["Ruby, dropped", "Sapphire, next"]
}

fn press_spot(tab: BrowserTab, spot: Point, is_finger: Bool) {
  if is_finger { tap_at(tab, spot) } else { click_at(tab, spot) }
}

// The second half comes late, and a little to one side, as a person's does.
fn expect_second_half_does_nothing(tab: BrowserTab, target: Str, is_finger: Bool) {
  wait(1s)
  tab.hover(target)
  spot = middle_of(tab, target)
  press_spot(tab, spot, is_finger)
  wait(400ms)
  before = (tab.screen(), scrolled(tab), tab.texts(css(":focus")))
  press_spot(tab, spot + Point { x: -12.0, y: 9.0 }, is_finger)
  expect (tab.screen(), scrolled(tab), tab.texts(css(":focus"))) == before
}

test "whatever starts a try, by mouse or by finger, the second half does nothing and Space drops" {
  set_time_limit(180s)
  (is_finger, screen) = each((false, small_laptop), (true, short_phone))
  tab = open_page("/", on: screen)
  for (before, target) in [
    ("", "Play"),
    ("", "Start over"),
    ("Show me", "My turn"),
    ("Show me", the_flask()),
    ("", css(".tile", showing: "First Frost")),
    ("", css(".tile", showing: "Head Start")),
    ("Seeds in the Flask", the_flask()),
    ("the verdict", "Try again"),
    ("the verdict", "Next flask"),
    ("", "Daily"),
    ("", "Wild"),
  ] {
    match before {
      "" => {}
      "the verdict" => {
        tab.press("space")
        wait_until_solid()
      }
      else => tab.click(before)
    }

    expect_second_half_does_nothing(tab, target, is_finger)
    tab.press("space")
    expect seed_states(tab)[0].ends_with("dropped") and seed_states(tab)[1].ends_with("next")
    wait(1s)
  }
}

test "nor does it after Show me, taking over, or a Take back that scrolls the flask under it" {
  set_time_limit(120s)
  is_finger = each(false, true)
  tab = open_page("/?flask=5", on: short_phone)
  expect_second_half_does_nothing(tab, "Show me", is_finger)
  wait(4s)
  expect_second_half_does_nothing(tab, each("Take over", the_flask()), is_finger)
  expect tab.is_visible("Paused") and seed_states(tab)[2] == "Citrine, next"
  scroll_to(tab, 300.0)
  expect_second_half_does_nothing(tab, "Take back", is_finger)
  expect tab.is_visible("Paused") and seed_states(tab)[1] == "Sapphire, next"
}

test "a press that's later or further off counts, and so does one after a key has started the try" {
  set_time_limit(120s)
  is_finger = each(false, true)
  tab = open_page("/?flask=5")
  spot = middle_of(tab, the_flask())
  for (delay, distance) in [(510ms, 0.0), (100ms, 45.0)] {
    wait(1s)
    tab.click("Show me")
    press_spot(tab, spot, is_finger)
    wait(delay)
    press_spot(tab, spot + Point { x: distance }, is_finger)
    expect seed_states(tab)[..2] == ["Amethyst, dropped", "Sapphire, next"]
  }

  tab.press("r")
  press_spot(tab, spot + Point { x: 45.0 }, is_finger)
  expect seed_states(tab)[..2] == ["Amethyst, dropped", "Sapphire, next"]
}

test "each quick press on Take back returns a seed, even if the first scrolls the page a little" {
  set_time_limit(120s)
  is_finger = each(false, true)
  tab = open_page("/?flask=5", on: short_phone)
  press_at(tab, [30, 90, 150])
  scroll_to(tab, scrolled(tab) + tab.bounding_box(the_flask()).y.ceil() + 4.0)
  spot = middle_of(tab, "Take back")
  for _ in 0..3 { press_spot(tab, spot, is_finger) }
  expect seed_states(tab) == ["Amethyst, next", "Sapphire, waiting", "Citrine, waiting"]
}
