// When the page may move, and what it then has to show.
import test_tabs { BoundingBox, BrowserTab, becomes_true, css }
import ./helpers {
  Screen, carry_on, laptop, middle_of, open_page, press_at, saved_slab, score, scroll_to, scrolled,
  seed_states, short_phone, shortest_phone, sideways_phone, slab_of, small_laptop, tap_at,
  the_flask, wait_until_solid, watch_until,
}

with test_tabs

test "on a short phone, Take back stays under the finger as the flask sets, and once it's tapped" {
  set_time_limit(120s)
  screen = each(short_phone, (360, 640), shortest_phone, sideways_phone)
  tab = open_page("/?flask=5", on: screen)
  press_at(tab, [218, 320, 500])
  spot = middle_of(tab, "Take back")
  wait_until_solid()
  expect tab.texts(css(".verdict h3")) == ["Cloudy"] and score(tab) == "8 of 12 caught, 4 lost"
  expect middle_of(tab, "Take back") == spot
  tap_at(tab, spot)
  expect tab.address() == "/?flask=5" and seed_states(tab)[2] == "Citrine, next"
  expect middle_of(tab, "Take back") == spot
  carry_on(tab, 320, [382])
  expect saved_slab(tab, :lesson(5)) == slab_of(:lesson(5), [218, 320, 382])
}

test "the verdict doesn't pull the page back from the cabinet" {
  set_time_limit(120s)
  tab = open_page("/?flask=2", on: laptop)
  press_at(tab, [207, 297])
  scroll_to(tab, 700.0)
  tiles = tab.bounding_boxes(css(".tile"))
  wait_until_solid()
  expect tab.bounding_boxes(css(".tile")) == tiles
  scroll_to(tab, 0.0)
  expect tab.texts(css(".verdict h3")) == ["Flawless"]
}

const screens: List<Screen> = [(320, 568), shortest_phone, sideways_phone, small_laptop, laptop]

// Where the things that a player looks at or aims for are on the screen.
fn landmarks(tab: BrowserTab) -> List<BoundingBox> {
  tab.bounding_boxes(css(".masthead, #flask canvas, #take-back, #cabinet header:first-child"))
}

fn expect_still_until_verdict(tab: BrowserTab) {
  expect tab.count(css(".verdict")) == 0
  before = landmarks(tab)
  expect becomes_true(40s, () => tab.count(css(".verdict")) == 1)
  expect landmarks(tab) == before
  expect not tab.bounding_box(css(".verdict")).overlaps(before[3])
}

test "nothing moves as the longest verdict comes, on any screen and wherever the page has got to" {
  set_time_limit(180s)
  screen = each(screens)
  tab = open_page("/?flask=2", on: screen)

  // The verdict is to have a tie, two kinds of help and a failure to save.
  tab.set_storage_full(true)
  tab.press("h")
  press_at(tab, [207, 299])
  for offset in [0.0, tab.bounding_box("Take back").y + scrolled(tab) - 20.0, 5000.0] {
    tab.press("z")
    carry_on(tab, 207, [297])
    scroll_to(tab, offset)
    expect_still_until_verdict(tab)
    expect tab.count(css(".aid, .tie, .unstored")) == 3
  }
}

test "nothing moves as a demonstration sets, or a flask with a long row of seeds left" {
  set_time_limit(180s)
  screen = each(shortest_phone, sideways_phone)
  tab = open_page("/?flask=12", on: screen)
  if each(true, false) { watch_until(tab, 700) } else { tab.press("space") }
  scroll_to(tab, 30.0)
  expect_still_until_verdict(tab)
}

test "going back moves nothing while the whole flask is in view, from the verdict or from play" {
  set_time_limit(180s)
  screen = each(screens + [(375, 450)])
  tab = open_page("/?flask=5", on: screen)
  scroll_to(tab, 0.0)
  flask = tab.bounding_box(the_flask())

  // The flask is first as low on the screen as it can be, and then as high.
  for offset in [max(0.0, (flask.y + flask.height).ceil() - F64(screen.1)), flask.y.floor()] {
    tab.press("r")
    press_at(tab, [30, 90, 150])
    expect becomes_true(40s, () => tab.count(css(".verdict")) == 1)
    scroll_to(tab, offset)
    before = landmarks(tab)
    for _ in 0..3 {
      tab.press("z")
      expect tab.is_focused("Carry on") and landmarks(tab) == before
    }
  }
}
