import test_tabs { css }
import ./helpers { open_page, the_flask }

with test_tabs

test "the flask and its button fit on the screen together, on a phone either way up or a laptop" {
  set_time_limit(120s)
  tab = open_page("/?flask=12")
  for (width, height) in [(320, 640), (390, 750), (844, 390), (820, 1100), (1280, 640)] {
    tab.resize(width, height)
    expect not tab.overflows_horizontally(css("html"))
    (flask, button) = (tab.bounding_box(the_flask()), tab.bounding_box("Drop the ruby"))
    expect not flask.overlaps(button) and flask.width.is_near(flask.height, 1.0)
    expect max(flask.y + flask.height, button.y + button.height) <= F64(height)
  }
}

test "random clicks and keys never break the page" {
  set_time_limit(300s)
  open_page("/?flask=3").run_random_steps(40)
}
