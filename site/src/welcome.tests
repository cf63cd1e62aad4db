// Which flask the first screen offers, and the ways to open it.
import test_tabs { css }
import ./helpers { open_page, open_with_slabs, seed_states, the_flask }
import ./rules/level { all_lessons }

with test_tabs

type Way = button | space | flask

test "Play, Space and a click on the flask all open the first lesson, and drop nothing" {
  set_time_limit(120s)
  tab = open_page("/")
  match each(Way.all) {
    :button => tab.click("Play")
    :space => tab.press("space")
    :flask => tab.click(the_flask())
  }

  expect tab.address() == "/?flask=1" and seed_states(tab) == ["Ruby, next", "Sapphire, waiting"]
  expect tab.is_focused("Drop the ruby")
  tab.back()
  expect tab.is_visible("Play")
}

test "someone with twelve Flawless lessons is offered a wild flask" {
  set_time_limit(120s)
  tab = open_with_slabs("/", all_lessons())
  expect tab.texts(css("#play")) == ["Play a wild flask"]
  tab.press("space")
  expect tab.address().starts_with("/?flask=wild-") and seed_states(tab)[0].ends_with("next")
}

test "someone who comes back is offered their next lesson" {
  tab = open_with_slabs("/", [:lesson(1), :lesson(2)])
  tab.click("Carry on with Three Corners")
  expect tab.address() == "/?flask=3"
}
