// What a press does, by any means. keys.tests and pointer.tests say which input counts as one.
import test_tabs { wait }
import ./helpers { open_page, score, seed_states, the_flask, wait_until_solid }

with test_tabs

test "a click, a tap and a key each drop just one seed" {
  tab = open_page("/?flask=11")
  tab.click("Drop the sapphire")
  wait(1s)
  tab.tap("Drop the emerald")
  wait(1s)
  tab.press_in("Drop the citrine", "enter")
  wait(1s)
  tab.press_in("Drop the ruby", "space")
  tab.right_click(the_flask())
  expect tab.is_visible("Drop the amethyst")
}

test "a double click wastes the second seed, and extra presses do nothing" {
  set_time_limit(120s)
  tab = open_page("/?flask=1")
  tab.double_click(the_flask())
  tab.press("space")
  expect seed_states(tab) == ["Ruby, dropped", "Sapphire, wasted"]
  wait_until_solid()
  expect score(tab) == "3 of 6 caught, 3 lost"
}

test "a press after a demonstration's last seed starts the player's own try, with all the seeds" {
  tab = open_page("/?flask=3")
  tab.click("Show me")
  wait(8s)
  expect tab.is_visible("One way to do it") and seed_states(tab)[0] == "Sapphire, dropped"
  tab.press("space")
  expect not tab.is_visible("One way to do it") and seed_states(tab)[0] == "Sapphire, next"
}
