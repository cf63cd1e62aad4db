// How real time becomes ticks. The slab that the page saves gives the tick and the cell of every
// seed exactly.
import test_tabs { css, wait }
import ./helpers {
  open_page, press_at, saved_slab, score, slab_of, switched_on, the_flask, wait_until_solid,
}
import ./rules/level { Level }

with test_tabs

type Way =
  | space_on_button
  | enter_on_button
  | click_on_button
  | tap_on_flask
  | click_on_flask
  | space

// A test's wait always ends with a frame, so the gap between two is left to rules/stopwatch.tests.
test "a press gets its exact tick, whether it's a key, a click or a tap" {
  set_time_limit(120s)
  tab = open_page("/?flask=11")

  // This is half-way through tick 60.
  wait(1008ms)
  for (delay, way) in [
    (50ms, Way.space_on_button),
    (200ms, Way.enter_on_button),
    (150ms, Way.click_on_button),
    (100ms, Way.tap_on_flask),
    (200ms, Way.click_on_flask),
    (150ms, Way.space),
  ] {
    wait(delay)
    match way {
      :space_on_button => tab.press_in("Drop the sapphire", "space")
      :enter_on_button => tab.press_in("Drop the emerald", "enter")
      :click_on_button => tab.click("Drop the citrine")
      :tap_on_flask => tab.tap(the_flask())
      :click_on_flask => tab.click(the_flask())
      :space => tab.press("space")
    }
  }

  wait_until_solid()
  expected = slab_of(:lesson(11), [63, 75, 84, 90, 102, 111])
  expect expected.crystals.size == 6 and saved_slab(tab, :lesson(11)) == expected
}

test "in slow motion, a tick takes twice as long" {
  set_time_limit(120s)
  tab = open_page("/?flask=2")
  tab.click("Slow")
  press_at(tab, [2 * 208, 2 * 299 + 1])
  wait_until_solid()
  expect saved_slab(tab, :lesson(2)) == slab_of(:lesson(2), [208, 299])
}

test "in slow motion, the solution takes twice as long" {
  set_time_limit(120s)
  tab = open_page("/?flask=7")
  tab.click("Slow")
  press_at(tab, Level.lesson(7).puzzle().solution.map(tick => 2 * tick))
  wait_until_solid()
  expect score(tab) == "16 of 16 caught"
}

test "Slow ends with the last seed, and is still on in the next flask, where Hints isn't" {
  set_time_limit(120s)
  tab = open_page("/?flask=2")
  tab.click("Slow")
  tab.click("Hints")
  press_at(tab, [2 * 207, 2 * 297])
  wait(7s)
  expect tab.count(css(".verdict")) == 0
  wait(1s)
  expect tab.count(css(".verdict")) == 1 and score(tab) == "10 of 10 caught"
  tab.click("Next flask")
  expect tab.address() == "/?flask=3" and switched_on(tab) == ["Slow"]
}

test "a pause neither loses time nor gains any" {
  set_time_limit(120s)
  tab = open_page("/?flask=2")
  press_at(tab, [208])
  wait(200ms)
  tab.press("p")
  wait(3100ms)
  tab.press(each("space", "p"))
  wait(1s)
  tab.press("space")
  wait_until_solid()
  expect saved_slab(tab, :lesson(2)) == slab_of(:lesson(2), [208, 208 + 12 + 60])
}

test "a stall moves the dropper on by a quarter of a second at most" {
  set_time_limit(120s)
  tab = open_page("/?flask=2")
  tab.set_frame_rate(1)
  wait(1s)
  tab.press("space")
  wait(4s)
  tab.press("space")
  tab.set_frame_rate(4)
  wait_until_solid()
  expect saved_slab(tab, :lesson(2))?.crystals.map(crystal => crystal.born) == [0, 60]
}
