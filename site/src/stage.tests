// What's painted on the canvas.
import test_tabs { BrowserTab, wait }
import ./helpers {
  color_at, mineral_of, open_page, plain_spots, press_at, solve, the_flask, wait_until_solid,
}
import ./rules/lattice
import ./rules/level { Level }
import ./rules/point { Point }
import ./rules/round { play }
import ./rules/seed { Mineral }

with test_tabs

fn is_white(tab: BrowserTab, point: Point) -> Bool {
  color = color_at(tab, the_flask(), point)
  min(color.r, min(color.g, color.b)) > 225
}

test "each fleck is painted in its place and color, and turns into a star only if it's caught" {
  set_time_limit(120s)
  flecks = Level.lesson(9).puzzle().flecks
  tab = open_page("/?flask=9")
  wait(250ms)
  for fleck in flecks {
    expect mineral_of(color_at(tab, the_flask(), lattice.center(fleck.cell))) == fleck.mineral
  }

  // This wastes all the seeds but the first, which is an amethyst.
  press_at(tab, [0, 0, 0, 0, 0])
  wait_until_solid()
  wait(10s)
  for fleck in flecks {
    expect is_white(tab, lattice.center(fleck.cell)) == (fleck.mineral == :amethyst)
  }
}

test "the dot under the dropper is where a seed would land" {
  set_time_limit(120s)
  route = Level.lesson(2).puzzle().setup.route
  tab = open_page("/?flask=2")
  tab.resize(1280, 800)
  wait(4s)
  tab.press("p")
  wait(250ms)
  expect is_white(tab, route.point_at(240)) and not is_white(tab, route.point_at(232))
}

// Unlike press_at, which aims between two ticks, this can land exactly on one.
fn press_after(tab: BrowserTab, delay: Duration) {
  wait(delay)
  tab.press("space")
}

// What's painted this far toward each corner of a lesson's crystal, from the seed that fell at
// `tick`.
fn toward_corners(
  tab: BrowserTab,
  level: Level,
  seed: Size,
  tick: Int,
  cells: F64,
) -> List<Mineral?> {
  setup = level.puzzle().setup
  origin = lattice.center(setup.route.cell_at(tick))
  setup.seeds[seed].corners().map(corner => {
    mineral_of(color_at(tab, the_flask(), origin + lattice.headings[corner] * cells))
  })
}

test "a citrine is a whole triangle on the very tick that its corners reach a cell, and just after" {
  set_time_limit(120s)
  tab = open_page("/?flask=7")
  press_after(tab, 2s)
  wait(each(2s, 2005ms))
  expect toward_corners(tab, :lesson(7), 0, 120, 13.0) == [:citrine, :citrine, :citrine]
  expect toward_corners(tab, :lesson(7), 0, 120, 17.0) == [none, none, none]
}

test "a crystal stays whole while the game is paused" {
  set_time_limit(120s)
  tab = open_page("/?flask=7")
  press_after(tab, 2s)
  wait(2s)
  tab.click("Pause")
  wait(1s)
  expect toward_corners(tab, :lesson(7), 0, 120, 13.0) == [:citrine, :citrine, :citrine]
  expect toward_corners(tab, :lesson(7), 0, 120, 17.0) == [none, none, none]
}

test "a growing ruby is painted with all six corners" {
  set_time_limit(120s)
  tab = open_page("/?flask=1")
  press_after(tab, 2s)
  wait(3s)
  expect toward_corners(tab, :lesson(1), 0, 120, 13.0) == List.filled(6, some(Mineral.ruby))
  expect toward_corners(tab, :lesson(1), 0, 120, 17.0) == List.filled(6, none)
}

test "a growing sapphire is painted with all four corners, among other crystals" {
  set_time_limit(120s)
  tab = open_page("/?flask=9")
  for delay in [3s, 2s, 2s] { press_after(tab, delay) }
  wait(1s)
  expect toward_corners(tab, :lesson(9), 1, 300, 18.0) == List.filled(4, some(Mineral.sapphire))
  expect toward_corners(tab, :lesson(9), 1, 300, 22.0) == List.filled(4, none)
}

test "an amethyst that crosses the whole flask by its slowest face is painted up to the wall" {
  set_time_limit(120s)
  tab = open_page("/?flask=wild-6")

  // It lands as near the wall as the dropper goes, and the other seeds are wasted on it.
  press_at(tab, [333, 333, 333, 333, 333])
  wait(26s)
  expect mineral_of(color_at(tab, the_flask(), Point { x: 34.2, y: 46.1 })) == :amethyst
}

test "nothing grows before the first press, and then a crystal spreads from under the dropper" {
  spot = Level.lesson(1).puzzle().setup.route.point_at(600)
  tab = open_page("/?flask=1")
  press_at(tab, [600])

  // A ruby's corner covers five cells a second, and there's no fleck to the west.
  west = Point { x: -1.0, y: 0.05 }
  wait(4s)
  expect mineral_of(color_at(tab, the_flask(), spot + west * 16.0)) == :ruby
  expect mineral_of(color_at(tab, the_flask(), spot + west * 25.0)) is none
}

test "the slab is painted in the colors of the crystals that own it" {
  set_time_limit(120s)
  puzzle = Level.lesson(9).puzzle()
  slab = play(puzzle.setup, puzzle.solution).flask
  tab = open_page("/?flask=9")
  solve(tab, :lesson(9))
  spots = plain_spots(slab, puzzle.flecks, 97)
  expect spots.size > 60
  for (spot, mineral) in spots {
    expect mineral_of(color_at(tab, the_flask(), spot)) == mineral
  }
}
