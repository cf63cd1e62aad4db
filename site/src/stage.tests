import test_tabs { BrowserTab, wait }
import ./helpers { color_at, mineral_of, open_page, press_at, the_flask, wait_until_solid }
import ./rules/lattice
import ./rules/level { Level }
import ./rules/point { Point }

with test_tabs

fn is_white(tab: BrowserTab, point: Point) -> Bool {
  color = color_at(tab, the_flask(), point)
  min(color.r, min(color.g, color.b)) > 225
}

test "each fleck is painted in its place and color, and turns into a star only if it's caught" {
  set_time_limit(120s)
  flecks = Level.lesson(9).puzzle().flecks
  tab = open_page("/?flask=9")
  wait(250ms)
  for fleck in flecks {
    expect mineral_of(color_at(tab, the_flask(), lattice.center(fleck.cell))) == fleck.mineral
  }

  // This wastes all the seeds but the first, which is an amethyst.
  press_at(tab, [0, 0, 0, 0, 0])
  wait_until_solid()
  wait(10s)
  for fleck in flecks {
    expect is_white(tab, lattice.center(fleck.cell)) == (fleck.mineral == :amethyst)
  }
}

test "the dot under the dropper is where a seed would land" {
  set_time_limit(120s)
  route = Level.lesson(2).puzzle().setup.route
  tab = open_page("/?flask=2")
  tab.resize(1280, 800)
  wait(4s)
  tab.press("p")
  wait(250ms)
  expect is_white(tab, route.point_at(240)) and not is_white(tab, route.point_at(232))
}
