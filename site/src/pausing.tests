// What pauses the game, and how the player carries on.
import test_tabs { css, role, wait }
import ./helpers {
  open_page, open_with_slabs, press_at, score, scroll_to_bottom, seed_states, shows_whole_flask,
  small_laptop, wait_until_solid,
}
import ./rules/level { Level }

with test_tabs

test "a pause stops everything, and the press that ends it drops nothing" {
  set_time_limit(120s)
  [first, second] = Level.lesson(2).puzzle().solution else panic("there are two seeds")
  tab = open_page("/?flask=2")
  press_at(tab, [first])
  tab.click("Pause")
  wait(20s)
  expect tab.is_visible("Paused")
  tab.press("space")
  expect not tab.is_visible("Paused") and seed_states(tab)[1] == "Ruby, next"
  press_at(tab, [second - first])
  wait_until_solid()
  expect score(tab) == "10 of 10 caught"
}

test "leaving the tab pauses the game" {
  tab = open_page("/?flask=2")
  tab.hide()
  tab.show()
  expect tab.is_visible("Carry on")
}

test "nothing pauses a flask that has set, and Space leaves its verdict alone" {
  set_time_limit(120s)
  tab = open_page("/?flask=2")
  press_at(tab, [207, 297])
  wait_until_solid()
  always(
    () => not tab.is_visible("Paused"),
    () => {
      tab.press("p")
      tab.click("How to play")
      tab.click("Close")
      tab.hide()
      tab.show()
    },
  )

  tab.press("space")
  expect tab.texts(css(".verdict h3")) == ["Flawless"]
}

test "the help pauses the game, and Space carries on once it's closed" {
  tab = open_page("/?flask=2")
  tab.click("How to play")
  tab.press("escape")
  expect tab.is_visible("Paused")
  tab.press("space")
  expect not tab.is_visible("Paused") and tab.count(role(:dialog)) == 0
}

test "after a click or a tap on Cabinet, Space or P carries on with the flask in view" {
  set_time_limit(120s)
  tab = open_page("/?flask=2")
  tab.press("space")
  wait(1s)
  if each(false, true) { tab.tap("Cabinet") } else { tab.click("Cabinet") }
  expect tab.is_visible("Paused") and not shows_whole_flask(tab, small_laptop)
  expect tab.bounding_box(css("#cabinet")).y.is_near(0.0, 1.0)
  tab.press(each("space", "p"))
  expect not tab.is_visible("Paused") and shows_whole_flask(tab, small_laptop)
  expect seed_states(tab) == ["Citrine, dropped", "Ruby, next"]
  tab.press("space")
  expect seed_states(tab) == ["Citrine, dropped", "Ruby, dropped"]
}

test "someone who reaches Cabinet by Tab presses it with Space, and keeps their place" {
  tab = open_page("/?flask=2")
  tab.press_in("Wild", "tab")
  for _ in 0..2 {
    tab.press("space")
    expect tab.is_visible("Paused")
      and tab.is_focused("Cabinet")
      and not shows_whole_flask(tab, small_laptop)
    tab.press("p")
  }

  expect seed_states(tab)[0] == "Citrine, next"
}

// The clicks that leave the game paused, with no dialog open.
const ways_to_pause: List<List<Text>> = [
  ["Pause"],
  ["Cabinet"],
  ["Cabinet", "Turn sound off"],
  ["How to play", "Close"],
  ["Look at First Frost", "Close"],
  ["Look at First Frost", "Copy link", "Close"],
  ["Look at First Frost", "Discard", "Undo"],
  ["Look at First Frost", "Discard"],
]

test "whichever clicks paused the game, a key carries on with the flask in view, and Space then drops" {
  set_time_limit(180s)
  key = each("space", "p")
  tab = open_with_slabs("/?flask=2", [:lesson(1)])
  for clicks in ways_to_pause {
    for target in clicks { tab.click(target) }
    expect tab.is_visible("Paused")
    scroll_to_bottom(tab)
    expect not shows_whole_flask(tab, small_laptop)
    tab.press(key)
    expect not tab.is_visible("Paused") and shows_whole_flask(tab, small_laptop)
    tab.press("space")
    expect seed_states(tab) == ["Citrine, dropped", "Ruby, next"]
    tab.press("r")
  }
}

test "closing a slab leaves the player in the cabinet, and R then brings the flask back into view" {
  tab = open_with_slabs("/?flask=2", [:lesson(1)])
  tab.click("Cabinet")
  is_by_key = each(false, true)
  if is_by_key {
    tab.press_in("Look at First Frost", "space")
  } else {
    tab.click("Look at First Frost")
  }

  tab.press("escape")
  expect tab.is_focused(if is_by_key { "Look at First Frost" } else { "Carry on" })
  expect tab.bounding_box(css("#cabinet")).y.is_near(0.0, 1.0)
  tab.press("r")
  expect not tab.is_visible("Paused") and shows_whole_flask(tab, small_laptop)
}
