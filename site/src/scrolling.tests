// When the page may move, and what it then has to show.
import test_tabs { BrowserTab, css }
import ./helpers {
  carry_on, middle_of, open_page, press_at, saved_slab, score, scroll_to, seed_states, slab_of,
  tap_at, wait_until_solid,
}

with test_tabs

test "on a short phone, Take back stays under the finger as the flask sets, and once it's tapped" {
  set_time_limit(120s)
  (width, height) = each((375, 629), (360, 640), (375, 553), (844, 340))
  tab = open_page("/?flask=5", width: width, height: height)
  press_at(tab, [218, 320, 500])
  spot = middle_of(tab, "Take back")
  wait_until_solid()
  expect tab.texts(css(".verdict h3")) == ["Cloudy"] and score(tab) == "8 of 12 caught, 4 lost"
  expect middle_of(tab, "Take back") == spot
  tap_at(tab, spot)
  expect tab.address() == "/?flask=5" and seed_states(tab)[2] == "Citrine, next"
  expect middle_of(tab, "Take back") == spot
  carry_on(tab, 320, [382])
  expect saved_slab(tab, :lesson(5)) == slab_of(:lesson(5), [218, 320, 382])
}

test "the verdict doesn't pull the page back from the cabinet" {
  set_time_limit(120s)
  tab = open_page("/?flask=2", width: 1366, height: 768)
  press_at(tab, [207, 297])
  scroll_to(tab, 700.0)
  tiles = tab.bounding_boxes(css(".tile"))
  wait_until_solid()
  expect tab.bounding_boxes(css(".tile")) == tiles
  scroll_to(tab, 0.0)
  expect tab.texts(css(".verdict h3")) == ["Flawless"]
}
