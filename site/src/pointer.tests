// What a finger and the mouse do on the flask and on the main button.
import test_tabs { BrowserTab, css, wait }
import ./helpers {
  open_page, phone, saved_slab, score, scroll_to, scrolled, seed_states, slab_of, the_flask,
  wait_ticks, wait_until_solid, watch_until,
}

with test_tabs

// A negative distance is up the screen.
fn swipe(tab: BrowserTab, target: Str, distance: F64) {
  box = tab.bounding_box(target)
  tab.finger_down(target, box.width / 2.0, box.height / 2.0)
  tab.finger_move(
    css(".page"),
    box.x + box.width / 2.0,
    box.y + box.height / 2.0 + scrolled(tab) + distance,
  )
  tab.finger_up()
}

fn pinch(tab: BrowserTab, target: Str) {
  box = tab.bounding_box(target)
  (x, y) = (box.width / 2.0, box.height / 2.0)
  tab.finger_down(target, x - 20.0, y)
  tab.finger_down(target, x + 20.0, y, finger: 2)
  for spread in [110.0, 20.0] { tab.finger_move(target, x + spread, y, finger: 2) }
  tab.finger_up(finger: 2)
  tab.finger_up()
}

test "a paused flask can be pinched and swiped, and in play a seed falls as the finger lands" {
  set_time_limit(120s)
  tab = open_page("/?flask=12", on: phone)
  watch_until(tab, 500)
  tab.tap("Take over")
  pinch(tab, the_flask())
  swipe(tab, the_flask(), -60.0)
  expect tab.is_visible("Paused") and score(tab) == "3 of 21 caught"
  expect seed_states(tab)[4] == "Amethyst, next"
  tab.tap(the_flask())
  wait_ticks(507 - 440)
  tab.finger_down(the_flask(), 150.0, 150.0)
  wait(634ms)
  tab.finger_up()
  for delay in [700ms, 1250ms] {
    wait(delay)
    tab.tap(the_flask())
  }

  wait_until_solid()
  expect score(tab) == "21 of 21 caught"
  expect saved_slab(tab, :lesson(12)) == slab_of(:lesson(12), [208, 276, 354, 440, 507, 587, 662])
}

test "a swipe scrolls a demonstration, and in play it drops a seed and doesn't scroll" {
  set_time_limit(120s)
  tab = open_page("/?flask=5", on: phone)
  watch_until(tab, 250)
  swipe(tab, "Take over", -100.0)
  expect scrolled(tab) > 50.0 and tab.is_visible("Take over")
  wait_ticks(400 - 250)
  swipe(tab, the_flask(), 100.0)
  expect scrolled(tab) < 20.0
  wait_until_solid()
  expect tab.texts(css(".verdict h3")) == ["Like so"]
  tab.tap("My turn")
  wait(1s)
  before = scrolled(tab)
  swipe(tab, "Drop the amethyst", -100.0)
  expect seed_states(tab) == ["Amethyst, dropped", "Sapphire, next", "Citrine, waiting"]
  expect scrolled(tab) == before
}

// The times at which a press wouldn't drop a seed, and what the main button reads after a tap.
table Lull     | after_tap: Str {
  first_screen | "Drop the ruby"
  paused       | "Drop the amethyst"
  demo_waiting | "Drop the amethyst"
  demo_playing | "Carry on"
  demo_paused  | "My turn"
  demo_setting | "Drop the amethyst"
  setting      | "Crystallizing…"
}

fn open_at(lull: Lull) -> BrowserTab {
  tab = open_page(if lull == :first_screen { "/" } else { "/?flask=5" }, on: phone)
  match lull {
    :first_screen | :paused => {}
    :demo_waiting | :demo_paused => watch_until(tab, 0)
    :demo_playing => watch_until(tab, 250)
    :demo_setting => watch_until(tab, 400)
    :setting => for _ in 0..3 { tab.press("space") }
  }

  if lull is :paused | :demo_paused { tab.press("p") }
  tab
}

test "unless a press would drop a seed, only a tap counts, as it lifts, and a swipe scrolls" {
  set_time_limit(120s)
  lull = each(Lull.all)
  tab = open_at(lull)
  (button, before) = (css("#drop, #play"), tab.screen())
  for target in [the_flask(), button] {
    pinch(tab, target)
    expect tab.screen() == before
    scroll_to(tab, 0.0)
    swipe(tab, target, -80.0)
    expect tab.screen() == before and scrolled(tab) > 40.0
  }

  tab.finger_down(each(the_flask(), button), 100.0, 25.0)
  expect tab.screen() == before
  tab.finger_up()
  expect tab.texts(button) == [lull.after_tap]
}

test "each seed falls as a finger lands, even the last, and the finger then does nothing more" {
  set_time_limit(120s)
  target = each(the_flask(), css("#drop"))
  tab = open_page("/?flask=5", on: phone)
  for ending in ["lift", "swipe", "pause"] {
    for _ in 0..3 {
      waiting = tab.count(css(".seed-waiting, .seed-next"))
      tab.finger_down(target, 100.0, 25.0)
      expect tab.count(css(".seed-waiting, .seed-next")) == waiting - 1
      if ending == "swipe" { tab.finger_move(target, 100.0, -75.0) }
      if ending == "pause" { tab.press("p") }
      before = tab.screen()
      tab.finger_up()
      expect tab.screen() == before and scrolled(tab) == 0.0
      if ending == "pause" { tab.press("p") }
    }

    tab.press("r")
  }
}

test "a finger that landed in a pause drops nothing as it lifts, if the game has carried on" {
  tab = open_at(:paused)
  tab.finger_down(each(the_flask(), css("#drop")), 100.0, 25.0)
  tab.press("p")
  tab.finger_up()
  expect not tab.is_visible("Paused") and seed_states(tab)[0] == "Amethyst, next"
}

test "the mouse acts as its button goes down, except on the first screen" {
  set_time_limit(120s)
  lull = each(Lull.first_screen, :paused, :demo_waiting, :demo_playing)
  tab = open_at(lull)
  wait(600ms)
  button = css("#drop, #play")
  tab.point_at(each(the_flask(), button), 100.0, 25.0)
  tab.pointer_down()
  expect tab.texts(button) == [if lull == :first_screen { "Play" } else { lull.after_tap }]
  tab.pointer_up()
  expect tab.texts(button) == [lull.after_tap]
}
