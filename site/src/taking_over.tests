// Taking over from Show me. The slab that's saved afterward shows that the game stood at the right
// tick.
import test_tabs { BrowserTab, css, wait }
import ./helpers {
  carry_on, click_at, mark_at, middle_of, open_page, phone, press_at, saved_slab, score, scroll_to,
  scroll_to_bottom, scrolled, seed_states, shows_whole_flask, slab_of, small_laptop, starred,
  the_flask, wait_ticks, wait_until_solid, watch_until,
}
import ./rules/point { Point }

with test_tabs

fn main_button(tab: BrowserTab) -> Text { tab.texts(css("#drop")).join("") }

test "Space takes over at the last seed that fell, and the try ends as a straight one would" {
  set_time_limit(120s)
  tab = open_page("/?flask=5")
  watch_until(tab, 350)
  expect main_button(tab) == "Take over"
  tab.press("space")
  expect main_button(tab) == "Carry on" and score(tab) == "0 of 12 caught"
  expect seed_states(tab) == ["Amethyst, dropped", "Sapphire, dropped", "Citrine, next"]
  carry_on(tab, 320, [500])
  wait_until_solid()
  expect tab.texts(css(".verdict h3")) == ["Cloudy"] and score(tab) == "8 of 12 caught, 4 lost"
  expect saved_slab(tab, :lesson(5)) == slab_of(:lesson(5), [218, 320, 500])
}

test "a tap on the flask takes over, and no seed then falls by itself" {
  set_time_limit(120s)
  tab = open_page("/?flask=12", on: phone)
  tab.tap("Show me")
  wait_ticks(500)
  expect score(tab) == "4 of 21 caught"
  tab.tap(the_flask())
  expect score(tab) == "3 of 21 caught" and seed_states(tab)[4] == "Amethyst, next"
  carry_on(tab, 440, [])
  wait_ticks(600 - 440)
  expect score(tab) == "5 of 21 caught" and seed_states(tab)[4] == "Amethyst, next"
}

test "Z takes back a seed that the demonstration dropped, and the solution still catches every fleck" {
  set_time_limit(120s)
  tab = open_page("/?flask=12")
  watch_until(tab, 500)
  tab.click("Take over")
  tab.press("z")
  expect score(tab) == "2 of 21 caught" and seed_states(tab)[3] == "Sapphire, next"
  expect mark_at(tab, :lesson(12), 440) == :sapphire
  carry_on(tab, 354, [440, 507, 587, 662])
  wait_until_solid()
  expect score(tab) == "21 of 21 caught" and starred(tab).is_empty()
  expect saved_slab(tab, :lesson(12)) == slab_of(:lesson(12), [208, 276, 354, 440, 507, 587, 662])
}

test "holding Space takes over once, and leaves the game paused" {
  set_time_limit(120s)
  tab = open_page("/?flask=3")
  watch_until(tab, 300)

  // A click on nothing in particular gives the focus to the page.
  if each(false, true) { tab.click(css(".advice")) }
  tab.key_down("space")
  wait(1s)
  for _ in 0..3 { tab.key_repeat("space") }
  tab.key_up("space")
  expect seed_states(tab) == ["Sapphire, dropped", "Citrine, next", "Ruby, waiting"]
  carry_on(tab, 290, [420, 450])
  wait_until_solid()
  expect tab.texts(css(".verdict h3")) == ["Cloudy"] and score(tab) == "6 of 9 caught, 3 lost"
  expect saved_slab(tab, :lesson(3)) == slab_of(:lesson(3), [290, 420, 450])
}

test "before a demonstration's first seed and after its last, My turn starts over" {
  set_time_limit(120s)
  tab = open_page("/?flask=2")
  for (tick, ruby) in [(100, "Ruby, waiting"), (320, "Ruby, dropped")] {
    watch_until(tab, tick)
    expect main_button(tab) == "My turn" and seed_states(tab)[1] == ruby
    tab.press("space")
    expect main_button(tab) == "Drop the citrine" and not tab.is_visible("Paused")
  }

  expect saved_slab(tab, :lesson(2)) is none
  press_at(tab, [207, 297])
  expect saved_slab(tab, :lesson(2)) == slab_of(:lesson(2), [207, 297])
  expect starred(tab) == ["Head Start"]
}

test "a paused demonstration carries on, and its slab still isn't kept" {
  set_time_limit(120s)
  tab = open_page("/?flask=5")
  watch_until(tab, 250)
  tab.press("p")
  expect main_button(tab) == "Carry on"
  if each(true, false) { tab.press("space") } else { tab.click(the_flask()) }
  expect main_button(tab) == "Take over"
  wait(18s)
  expect tab.texts(css(".verdict h3")) == ["Like so"] and saved_slab(tab, :lesson(5)) is none
}

test "taking over leaves the crosses of the last try where they were" {
  set_time_limit(120s)
  tab = open_page("/?flask=5")
  press_at(tab, [100, 150])
  tab.click("Start over")
  watch_until(tab, 250)
  tab.press("space")
  expect mark_at(tab, :lesson(5), 100) == :amethyst and mark_at(tab, :lesson(5), 150) == :sapphire
  carry_on(tab, 218, [320, 382])
  expect saved_slab(tab, :lesson(5)) == slab_of(:lesson(5), [218, 320, 382])
  expect starred(tab).is_empty()
}

test "the row goes back to a demonstration's first seed, which begins a fresh try" {
  set_time_limit(120s)
  tab = open_page("/?flask=5")
  watch_until(tab, 350)
  tab.click(the_flask())
  tab.click("Go back to seed 1, the amethyst")
  carry_on(tab, 98, [218, 320, 382])
  expect saved_slab(tab, :lesson(5)) == slab_of(:lesson(5), [218, 320, 382])
  expect starred(tab) == ["Kite Weather"]
}

type Way = space | button | flask

test "each way of taking over brings the flask into view, and Space then carries on" {
  set_time_limit(120s)
  tab = open_page("/?flask=2")
  watch_until(tab, 250)
  way = each(Way.all)
  if way == :space { scroll_to_bottom(tab) } else { scroll_to(tab, 200.0) }
  expect not shows_whole_flask(tab, small_laptop)
  match way {
    :space => tab.press("space")
    :button => tab.click("Take over")
    :flask => click_at(tab, middle_of(tab, the_flask()) + Point { y: 160.0 })
  }

  expect tab.is_visible("Paused") and shows_whole_flask(tab, small_laptop)
  tab.press("space")
  expect not tab.is_visible("Paused") and seed_states(tab) == ["Citrine, dropped", "Ruby, next"]
}

// If the page scrolled as the finger landed, a seed in the row would be under it as it lifted.
test "a tap on Take over presses nothing else, however far the page has to scroll" {
  set_time_limit(120s)
  tab = open_page("/?flask=5", on: phone)
  watch_until(tab, 350)
  flask_top = tab.bounding_box(the_flask()).y
  (seed, button) = (tab.bounding_boxes(css(".seeds li"))[1], tab.bounding_box("Take over"))
  scroll_to(tab, scrolled(tab) + flask_top - 8.0 + button.y - seed.y)
  tab.finger_down("Take over", seed.x + 20.0 - button.x, 20.0)
  wait(100ms)
  tab.finger_up()
  expect tab.is_visible("Paused") and shows_whole_flask(tab, phone)
  expect tab.bounding_box(the_flask()).y.is_near(8.0, 1.0)
  expect seed_states(tab) == ["Amethyst, dropped", "Sapphire, dropped", "Citrine, next"]
}
