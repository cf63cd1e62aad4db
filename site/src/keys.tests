import test_tabs { css, role, wait }
import ./helpers {
  hears_keys_on_time, open_page, open_with_slabs, scroll_to_bottom, seed_states, shows_whole_flask,
  small_laptop, the_flask,
}

with test_tabs

test "each shortcut does what the help says" {
  set_time_limit(120s)
  tab = open_page("/?flask=2")
  for (key, control) in [("p", "Pause"), ("s", "Slow"), ("h", "Hints")] {
    tab.press(key)
    expect tab.attribute(control, "aria-pressed") == "true"
    tab.press(key)
    expect tab.attribute(control, "aria-pressed") == "false"
  }

  tab.press("space")
  tab.press("r")
  expect seed_states(tab) == ["Citrine, next", "Ruby, waiting"]
  tab.press("n")
  expect tab.address() == "/?flask=3"
  tab.press("?")
  expect tab.is_visible(role(:dialog, "How to play"))
  expect tab.has_text(css("dialog ol"), "Take back, or Z")
    and tab.has_text(css("dialog ol"), "star if")
  expect tab.has_text(css("dialog ol"), "you can take over")
  expect tab.has_text(css("dialog dl"), "Take back")
}

test "Space on another button presses that button, and drops nothing" {
  tab = open_page("/?flask=2")
  tab.press_in("Hints", "space")
  expect tab.attribute("Hints", "aria-pressed") == "true" and seed_states(tab)[0] == "Citrine, next"
}

test "the help pauses the game, and Space carries on once it's closed" {
  tab = open_page("/?flask=2")
  tab.click("How to play")
  tab.press("escape")
  expect tab.is_visible("Paused")
  tab.press("space")
  expect not tab.is_visible("Paused") and tab.count(role(:dialog)) == 0
}

test "the game's shortcuts do nothing on the first screen" {
  tab = open_page("/")
  for key in ["r", "p", "n"] { tab.press(key) }
  expect tab.address() == "/" and not tab.is_visible("Paused")
}

test "the sound stays off after a reload, until M turns it on" {
  set_time_limit(120s)
  tab = open_page("/?flask=2")
  tab.click("Turn sound off")
  tab.press("space")
  expect seed_states(tab)[0] == "Citrine, dropped"
  tab.reload()
  expect tab.is_visible("Turn sound on")
  tab.press("m")
  expect tab.is_visible("Turn sound off")
}

test "Space keeps its own time in a flask that's opened by a link, and after a click on the flask" {
  tab = open_page("/?flask=2")
  expect hears_keys_on_time(tab)
  tab.click(the_flask())
  expect hears_keys_on_time(tab)
  tab.press("space")
  expect seed_states(tab) == ["Citrine, dropped", "Ruby, wasted"]
}

test "wherever the player clicks, and after any of the buttons, keys still keep their own time" {
  set_time_limit(180s)
  tab = open_with_slabs("/?flask=2", [:lesson(1)])
  for target in [
    the_flask(),
    css(".advice"),
    css(".seeds"),
    css(".flecks p"),
    css("#cabinet h2", text: "Your cabinet"),
    "Take back",
    the_flask(),
    the_flask(),
    "Go back to seed 1, the citrine",
    "Start over",
    "Pause",
    "Slow",
    "Hints",
    "Show me",
    "My turn",
    "Turn sound off",
    "Cabinet",
    "How to play",
    "Close",
    "Look at First Frost",
    "Close",
    "Look at First Frost",
    "Discard",
    "Undo",
    css(".tile", showing: "Twins"),
    "Daily",
    "Wild",
    "Seeds in the Flask",
    the_flask(),
  ] {
    tab.click(target)
    expect hears_keys_on_time(tab)
  }

  tab.reload()
  expect hears_keys_on_time(tab)
}

test "after a click or a tap on Cabinet, Space or P carries on with the flask in view" {
  set_time_limit(120s)
  tab = open_page("/?flask=2")
  tab.press("space")
  wait(1s)
  if each(false, true) { tab.tap("Cabinet") } else { tab.click("Cabinet") }
  expect tab.is_visible("Paused") and not shows_whole_flask(tab, small_laptop)
  expect tab.bounding_box(css("#cabinet")).y.is_near(0.0, 1.0)
  tab.press(each("space", "p"))
  expect not tab.is_visible("Paused") and shows_whole_flask(tab, small_laptop)
  expect seed_states(tab) == ["Citrine, dropped", "Ruby, next"]
  tab.press("space")
  expect seed_states(tab) == ["Citrine, dropped", "Ruby, dropped"]
}

test "someone who reaches Cabinet by Tab presses it with Space, and keeps their place" {
  tab = open_page("/?flask=2")
  tab.press_in("Wild", "tab")
  for _ in 0..2 {
    tab.press("space")
    expect tab.is_visible("Paused")
      and tab.is_focused("Cabinet")
      and not shows_whole_flask(tab, small_laptop)
    tab.press("p")
  }

  expect seed_states(tab)[0] == "Citrine, next"
}

// The clicks that leave the game paused, with no dialog open.
const ways_to_pause: List<List<Text>> = [
  ["Pause"],
  ["Cabinet"],
  ["Cabinet", "Turn sound off"],
  ["How to play", "Close"],
  ["Look at First Frost", "Close"],
  ["Look at First Frost", "Copy link", "Close"],
  ["Look at First Frost", "Discard", "Undo"],
  ["Look at First Frost", "Discard"],
]

test "whichever clicks paused the game, a key carries on with the flask in view, and Space then drops" {
  set_time_limit(180s)
  key = each("space", "p")
  tab = open_with_slabs("/?flask=2", [:lesson(1)])
  for clicks in ways_to_pause {
    for target in clicks { tab.click(target) }
    expect tab.is_visible("Paused")
    scroll_to_bottom(tab)
    expect not shows_whole_flask(tab, small_laptop)
    tab.press(key)
    expect not tab.is_visible("Paused") and shows_whole_flask(tab, small_laptop)
    tab.press("space")
    expect seed_states(tab) == ["Citrine, dropped", "Ruby, next"]
    tab.press("r")
  }
}

test "closing a slab leaves the player in the cabinet, and R then brings the flask back into view" {
  tab = open_with_slabs("/?flask=2", [:lesson(1)])
  tab.click("Cabinet")
  is_by_key = each(false, true)
  if is_by_key {
    tab.press_in("Look at First Frost", "space")
  } else {
    tab.click("Look at First Frost")
  }

  tab.press("escape")
  expect tab.is_focused(if is_by_key { "Look at First Frost" } else { "Carry on" })
  expect tab.bounding_box(css("#cabinet")).y.is_near(0.0, 1.0)
  tab.press("r")
  expect not tab.is_visible("Paused") and shows_whole_flask(tab, small_laptop)
}
