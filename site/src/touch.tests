// What a finger does on the flask and on the main button.
import test_tabs { BrowserTab, css, wait }
import ./helpers {
  middle_of, open_page, saved_slab, score, scroll_to, scrolled, seed_states, slab_of, the_flask,
  wait_ticks, wait_until_solid, watch_until,
}

with test_tabs

fn open_phone(address: Str) -> BrowserTab { open_page(address, width: 390, height: 800) }

// A negative distance is up the screen.
fn swipe(tab: BrowserTab, target: Str, distance: F64) {
  box = tab.bounding_box(target)
  tab.finger_down(target, box.width / 2.0, box.height / 2.0)
  tab.finger_move(
    css(".page"),
    box.x + box.width / 2.0,
    box.y + box.height / 2.0 + scrolled(tab) + distance,
  )
  tab.finger_up()
}

fn pinch(tab: BrowserTab, target: Str) {
  box = tab.bounding_box(target)
  (x, y) = (box.width / 2.0, box.height / 2.0)
  tab.finger_down(target, x - 20.0, y)
  tab.finger_down(target, x + 20.0, y, finger: 2)
  for spread in [110.0, 20.0] { tab.finger_move(target, x + spread, y, finger: 2) }
  tab.finger_up(finger: 2)
  tab.finger_up()
}

test "a paused flask can be pinched and swiped, and in play a seed falls as the finger lands" {
  set_time_limit(120s)
  tab = open_phone("/?flask=12")
  watch_until(tab, 500)
  tab.tap("Take over")
  pinch(tab, the_flask())
  swipe(tab, the_flask(), -60.0)
  expect tab.is_visible("Paused") and score(tab) == "3 of 21 caught"
  expect seed_states(tab)[4] == "Amethyst, next"
  tab.tap(the_flask())
  wait_ticks(507 - 440)
  tab.finger_down(the_flask(), 150.0, 150.0)
  wait(634ms)
  tab.finger_up()
  for delay in [700ms, 1250ms] {
    wait(delay)
    tab.tap(the_flask())
  }

  wait_until_solid()
  expect score(tab) == "21 of 21 caught"
  expect saved_slab(tab, :lesson(12)) == slab_of(:lesson(12), [208, 276, 354, 440, 507, 587, 662])
}

test "a swipe scrolls a demonstration, and in play it drops a seed and doesn't scroll" {
  set_time_limit(120s)
  tab = open_phone("/?flask=5")
  watch_until(tab, 250)
  swipe(tab, "Take over", -100.0)
  expect scrolled(tab) > 50.0 and tab.is_visible("Take over")
  wait_ticks(400 - 250)
  swipe(tab, the_flask(), 100.0)
  expect scrolled(tab) < 20.0
  wait_until_solid()
  expect tab.texts(css(".verdict h3")) == ["Like so"]
  tab.tap("My turn")
  wait(1s)
  before = scrolled(tab)
  swipe(tab, "Drop the amethyst", -100.0)
  expect seed_states(tab) == ["Amethyst, dropped", "Sapphire, next", "Citrine, waiting"]
  expect scrolled(tab) == before
}
