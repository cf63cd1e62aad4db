// What a press does, by any means. keys.tests and pointer.tests say which input counts as one.
import test_tabs { BrowserTab, css, wait }
import ./helpers {
  open_page, score, seed_states, the_flask, wait_ticks, wait_until_solid, watch_until,
}

with test_tabs

test "a click, a tap and a key each drop just one seed" {
  tab = open_page("/?flask=11")
  tab.click("Drop the sapphire")
  wait(1s)
  tab.tap("Drop the emerald")
  wait(1s)
  tab.press_in("Drop the citrine", "enter")
  wait(1s)
  tab.press_in("Drop the ruby", "space")
  tab.right_click(the_flask())
  expect tab.is_visible("Drop the amethyst")
}

test "a double click wastes the second seed, and extra presses do nothing" {
  set_time_limit(120s)
  tab = open_page("/?flask=1")
  tab.double_click(the_flask())
  tab.press("space")
  expect seed_states(tab) == ["Ruby, dropped", "Sapphire, wasted"]
  wait_until_solid()
  expect score(tab) == "3 of 6 caught, 3 lost"
}

test "a press after a demonstration's last seed starts the player's own try, with all the seeds" {
  tab = open_page("/?flask=3")
  tab.click("Show me")
  wait(8s)
  expect tab.is_visible("One way to do it") and seed_states(tab)[0] == "Sapphire, dropped"
  tab.press("space")
  expect not tab.is_visible("One way to do it") and seed_states(tab)[0] == "Sapphire, next"
}

// The main button's words, whether it's marked as doing nothing, whether a finger on the flask
// drops a seed as it lands, and whether the cursor is a hand there.
fn signs(tab: BrowserTab) -> (Text, Bool, Bool, Bool) {
  (
    tab.texts(css("#drop, #play")).join(""),
    tab.count(css(`#drop[aria-disabled="true"]`)) == 1,
    tab.count(css("canvas.armed, #drop.armed")) == 2,
    tab.count(css("canvas.pressable")) == 1,
  )
}

test "the main button and the flask show what a press would do, at each stage of the game" {
  set_time_limit(120s)
  tab = open_page("/")
  expect signs(tab) == ("Play", false, false, false)
  tab.visit("/?flask=2")
  for (key, expected) in [
    ("r", ("Drop the citrine", false, true, true)),
    ("p", ("Carry on", false, false, true)),
    ("space", ("Drop the citrine", false, true, true)),
    ("space", ("Drop the ruby", false, true, true)),
    ("space", ("Crystallizing…", true, false, false)),
    ("p", ("Carry on", false, false, false)),
  ] {
    tab.press(key)
    expect signs(tab) == expected
  }

  // The demonstration's seeds fall at 207 and 297.
  watch_until(tab, 200)
  expect signs(tab) == ("My turn", false, false, true)
  wait_ticks(50)
  expect signs(tab) == ("Take over", false, false, true)
  wait_ticks(50)
  expect signs(tab) == ("My turn", false, false, false)
}
