// The shortcuts, and Space. Carrying on by a key is in pausing.tests.
import test_tabs { css, role, wait }
import ./helpers { hears_keys_on_time, open_page, open_with_slabs, seed_states, the_flask }

with test_tabs

test "each shortcut does what the help says" {
  set_time_limit(120s)
  tab = open_page("/?flask=2")
  for (key, control) in [("p", "Pause"), ("s", "Slow"), ("h", "Hints")] {
    tab.press(key)
    expect tab.attribute(control, "aria-pressed") == "true"
    tab.press(key)
    expect tab.attribute(control, "aria-pressed") == "false"
  }

  tab.press("space")
  tab.press("r")
  expect seed_states(tab) == ["Citrine, next", "Ruby, waiting"]
  tab.press("n")
  expect tab.address() == "/?flask=3"
  tab.press("?")
  expect tab.is_visible(role(:dialog, "How to play"))
  expect tab.has_text(css("dialog ol"), "Take back, or Z")
    and tab.has_text(css("dialog ol"), "star if")
  expect tab.has_text(css("dialog ol"), "you can take over")
  expect tab.has_text(css("dialog dl"), "Take back")
}

test "holding Space drops one seed" {
  tab = open_page("/?flask=3")
  tab.key_down("space")
  wait(1s)
  tab.key_repeat("space")
  tab.key_up("space")
  expect seed_states(tab) == ["Sapphire, dropped", "Citrine, next", "Ruby, waiting"]
}

test "Space on another button presses that button, and drops nothing" {
  tab = open_page("/?flask=2")
  tab.press_in("Hints", "space")
  expect tab.attribute("Hints", "aria-pressed") == "true" and seed_states(tab)[0] == "Citrine, next"
}

test "the game's shortcuts do nothing on the first screen" {
  tab = open_page("/")
  for key in ["r", "p", "n"] { tab.press(key) }
  expect tab.address() == "/" and not tab.is_visible("Paused")
}

test "the sound stays off after a reload, until M turns it on" {
  set_time_limit(120s)
  tab = open_page("/?flask=2")
  tab.click("Turn sound off")
  tab.press("space")
  expect seed_states(tab)[0] == "Citrine, dropped"
  tab.reload()
  expect tab.is_visible("Turn sound on")
  tab.press("m")
  expect tab.is_visible("Turn sound off")
}

test "Space keeps its own time in a flask that's opened by a link, and after a click on the flask" {
  tab = open_page("/?flask=2")
  expect hears_keys_on_time(tab)
  tab.click(the_flask())
  expect hears_keys_on_time(tab)
  tab.press("space")
  expect seed_states(tab) == ["Citrine, dropped", "Ruby, wasted"]
}

test "wherever the player clicks, and after any of the buttons, keys still keep their own time" {
  set_time_limit(180s)
  tab = open_with_slabs("/?flask=2", [:lesson(1)])
  for target in [
    the_flask(),
    css(".advice"),
    css(".seeds"),
    css(".flecks p"),
    css("#cabinet h2", text: "Your cabinet"),
    "Take back",
    the_flask(),
    the_flask(),
    "Go back to seed 1, the citrine",
    "Start over",
    "Pause",
    "Slow",
    "Hints",
    "Show me",
    "My turn",
    "Turn sound off",
    "Cabinet",
    "How to play",
    "Close",
    "Look at First Frost",
    "Close",
    "Look at First Frost",
    "Discard",
    "Undo",
    css(".tile", showing: "Twins"),
    "Daily",
    "Wild",
    "Seeds in the Flask",
    the_flask(),
  ] {
    tab.click(target)
    expect hears_keys_on_time(tab)
  }

  tab.reload()
  expect hears_keys_on_time(tab)
}
