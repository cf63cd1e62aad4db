// Where things are, on several sizes of screen.
import test_tabs { BrowserTab, css, wait }
import ./helpers {
  open_page, phone, scroll_to, scroll_to_bottom, seed_states, shows_whole, shows_whole_flask,
  the_flask, watch_until,
}
import ./paint/tools { half_width }
import ./rules/lattice

with test_tabs

test "the flask and its button fit on the screen together, on a phone either way up or a laptop" {
  set_time_limit(120s)
  tab = open_page("/?flask=12")
  for screen in [(320, 640), (390, 750), (844, 390), (820, 1100), (1280, 640)] {
    tab.resize(screen.0, screen.1)
    expect not tab.overflows_horizontally(css("html"))
    (flask, button) = (tab.bounding_box(the_flask()), tab.bounding_box("Drop the ruby"))
    expect not flask.overlaps(button) and flask.width.is_near(flask.height, 1.0)
    expect shows_whole_flask(tab, screen) and shows_whole(tab, "Drop the ruby", screen)
  }
}

test "on a phone, Take back is in reach, and in the same place in play and on the verdict" {
  set_time_limit(120s)

  // This lesson's advice takes two lines.
  tab = open_page("/?flask=7", on: phone)
  tab.tap(the_flask())
  in_play = tab.bounding_box("Take back")
  expect shows_whole(tab, "Take back", phone)
    and not in_play.overlaps(tab.bounding_box(css("#drop")))
  wait(30s)
  expect tab.bounding_box("Take back") == in_play and tab.bounding_box(css(".masthead")).y == 0.0
  expect not tab.bounding_boxes(css(".verdict p, .verdict button"))
    .any(box => box.overlaps(in_play))
  tab.tap("Take back")
  expect tab.is_visible("Paused")
    and seed_states(tab)[..2] == ["Citrine, dropped", "Amethyst, next"]
}

fn expect_in_the_clear(tab: BrowserTab, words: Str) {
  (flask, badge) = (tab.bounding_box(the_flask()), tab.bounding_box(css(".banner", text: words)))
  top_of_liquid = flask.y + flask.height * (1.0 - F64(lattice.radius) / half_width) / 2.0
  expect badge.y >= -0.5 and badge.y + badge.height <= top_of_liquid
  expect not tab.bounding_boxes(css("hgroup, h1, nav")).any(box => box.overlaps(badge))
}

test "the badges cover no liquid and no words, on a phone either way up or a laptop" {
  set_time_limit(120s)
  tab = open_page("/?flask=12")
  for screen in [(320, 640), phone, (844, 390), (820, 1100), (1280, 640)] {
    tab.resize(screen.0, screen.1)
    watch_until(tab, 210)
    scroll_to(tab, 0.0)
    expect_in_the_clear(tab, "One way to do it")

    // Taking over scrolls no further than the flask's top.
    scroll_to_bottom(tab)
    tab.press("space")
    expect_in_the_clear(tab, "Paused")
  }
}
