import json
import test_tabs { BrowserTab, TestColor, TestFile, becomes_true, css, open_blank_tab, role, wait }
import ./paint/tools { half_width }
import ./rules/collection { Collection }
import ./rules/flask { Flask }
import ./rules/lattice
import ./rules/level { Level }
import ./rules/point { Point }
import ./rules/puzzle { Fleck, count_caught }
import ./rules/round { play }
import ./rules/seed { Mineral }
import ./rules/slab { Slab }

pub fn the_flask() -> Text { role(:img, "The flask") }

// The window's width and height. The phones' are about what's left under the browser's bars.
pub type Screen = (Int, Int)

pub const laptop: Screen = (1366, 768)
pub const small_laptop: Screen = (1000, 560)
pub const phone: Screen = (390, 800)
pub const short_phone: Screen = (375, 629)
pub const shortest_phone: Screen = (375, 553)
pub const sideways_phone: Screen = (844, 340)

// A small window and few frames keep the tests quick, since every frame is really painted.
pub fn open_page(address: Str, on: Screen = small_laptop) -> BrowserTab {
  tab = open_blank_tab()
  tab.resize(on.0, on.1)
  tab.set_frame_rate(4)
  tab.visit(address)
  tab
}

// How far down the page has scrolled.
pub fn scrolled(tab: BrowserTab) -> F64 { -tab.bounding_box(css(".page")).y }

pub fn scroll_to(tab: BrowserTab, offset: F64) {
  tab.scroll_by(css("html"), 0.0, offset - scrolled(tab))
}

pub fn scroll_to_bottom(tab: BrowserTab) { scroll_to(tab, tab.bounding_box(css(".page")).height) }

// The spot on the screen where a target's middle is now.
pub fn middle_of(tab: BrowserTab, target: Str) -> Point {
  box = tab.bounding_box(target)
  Point { x: box.x + box.width / 2.0, y: box.y + box.height / 2.0 }
}

// Unlike a click or a tap on a target, these never scroll, and hit whatever has come to that spot.
pub fn click_at(tab: BrowserTab, spot: Point) {
  tab.point_at(css(".page"), spot.x, spot.y + scrolled(tab))
  tab.pointer_down()
  tab.pointer_up()
}

pub fn tap_at(tab: BrowserTab, spot: Point) {
  tab.finger_down(css(".page"), spot.x, spot.y + scrolled(tab))
  tab.finger_up()
}

// A tab can't be asked for its size, so these have to be told which screen it's on.
pub fn shows_whole(tab: BrowserTab, target: Str, screen: Screen) -> Bool {
  box = tab.bounding_box(target)
  box.y >= 0.0 and box.y + box.height <= F64(screen.1)
}

pub fn shows_whole_flask(tab: BrowserTab, screen: Screen) -> Bool {
  shows_whole(tab, the_flask(), screen)
}

// The slab that a player gets by pressing at these ticks, and waiting until it's solid.
pub fn slab_of(level: Level, presses: [Int]) -> Slab {
  puzzle = level.puzzle()
  flask = play(puzzle.setup, presses).flask
  Slab {
    crystals: flask.crystals,
    flecks: puzzle.flecks,
    caught: count_caught(puzzle.flecks, flask),
  }
}

// Saves a cabinet with just these slabs, as another tab would.
pub fn store_slabs(tab: BrowserTab, slabs: [(Level, Slab)], is_heard: Bool = true) {
  cabinet = Collection { slabs: Map.of(slabs, ((level, slab)) => (level.slug(), slab)) }
  tab.store(:local, "cabinet", json.encode(cabinet), is_heard: is_heard)
}

// Opens the page for a player who has already solved these levels.
pub fn open_with_slabs(address: Str, levels: [Level]) -> BrowserTab {
  tab = open_page(address)
  store_slabs(tab, levels.map(level => (level, slab_of(level, level.puzzle().solution))))
  tab
}

// The cabinet as the browser has really stored it, whatever the page shows.
pub fn saved_cabinet(tab: BrowserTab) -> Collection {
  tab.stored(:local, "cabinet").map(text => json.decode<Collection>(text)) else Collection {}
}

pub fn saved_slab(tab: BrowserTab, level: Level) -> Slab? { saved_cabinet(tab).best(level) }

// Presses Space at each of these ticks, counting from now.
pub fn press_at(tab: BrowserTab, ticks: [Int]) {
  var elapsed_ms = 0
  for tick in ticks {
    due_ms = (tick * 1000 + 500) / 60
    wait(Duration.from_ms(due_ms - elapsed_ms))
    elapsed_ms = due_ms
    tab.press("space")
  }
}

// Starts a demonstration, and lets it play until this tick.
pub fn watch_until(tab: BrowserTab, tick: Int) {
  tab.click("Show me")
  wait_ticks(tick)
}

pub fn wait_ticks(ticks: Int) { wait(Duration.from_ms((ticks * 1000 + 500) / 60)) }

// Ends a pause that began at the tick `from`, and presses at these ticks of the dropper's clock.
pub fn carry_on(tab: BrowserTab, from: Int, ticks: [Int]) {
  expect tab.is_visible("Paused")
  tab.press("space")
  press_at(tab, ticks.map(tick => tick - from))
}

// Long enough for any flask to turn solid once its seeds are gone.
pub fn wait_until_solid() { wait(14s) }

pub fn solve(tab: BrowserTab, level: Level) {
  press_at(tab, level.puzzle().solution)
  wait_until_solid()
}

// Drops up to five seeds on one spot, so that only the first grows, and waits for it to set.
pub fn waste_the_flask(tab: BrowserTab) {
  press_at(tab, [0, 0, 0, 0, 0])
  wait_until_solid()
}

// The browser encodes a picture in real time, while the test's clock runs as fast as it can. So on
// a busy machine this takes many of the test's seconds.
pub fn download_picture(tab: BrowserTab) -> TestFile {
  earlier = tab.downloads().size
  tab.click("Save picture")
  expect becomes_true(5m, () => tab.downloads().size == earlier + 1)
  tab.downloads()[earlier]
}

pub fn seed_states(tab: BrowserTab) -> List<Text> { tab.texts(css(".seeds li")) }

pub fn tiles(tab: BrowserTab) -> List<Text> { tab.texts(css(".tile small")) }

// The titles of the cabinet's tiles that show a star.
pub fn starred(tab: BrowserTab) -> List<Text> { tab.texts(css(".tile:has(.star) .title")) }

pub fn score(tab: BrowserTab) -> Text { tab.texts(css(".flecks p")).join("") }

// What the verdict says about the cabinet.
pub fn cabinet_note(tab: BrowserTab) -> List<Text> { tab.texts(css(".verdict small")) }

pub fn switched_on(tab: BrowserTab) -> List<Text> { tab.texts(css(`[aria-pressed="true"]`)) }

// With nothing in focus, the page only gets a copy of a key's event, which is stamped when it's
// handled and not when the key went down. On a busy device, that makes a seed fall late.
pub fn hears_keys_on_time(tab: BrowserTab) -> Bool {
  tab.count(css(".page:focus, .page :focus")) == 1
}

pub fn color_at(tab: BrowserTab, canvas: Str, point: Point) -> TestColor {
  scale = tab.bounding_box(canvas).width / (2.0 * half_width)
  tab.color_at(canvas, (point.x + half_width) * scale, (point.y + half_width) * scale)
}

// The color that's painted where a seed would fall at this tick.
pub fn mark_at(tab: BrowserTab, level: Level, tick: Int) -> Mineral? {
  wait(250ms)
  mineral_of(color_at(tab, the_flask(), lattice.center(level.puzzle().setup.route.cell_at(tick))))
}

// The middles of every so many cells, leaving out those near the wall, a fleck, a seed or another
// crystal. So each should be painted plainly, in the color of the mineral that comes with it.
pub fn plain_spots(slab: Flask, flecks: [Fleck], step: Int) -> List<(Point, Mineral?)> {
  marks = flecks.map(fleck => fleck.cell) + slab.crystals.map(crystal => crystal.origin)
  var spots = List<(Point, Mineral?)>()
  for cell in 0..lattice.cell_count by step {
    point = lattice.center(cell)
    if point.length() > 56.0 or marks.any(mark => lattice.center(mark).distance_to(point) < 5.0) {
      continue
    }

    around = lattice.headings.map(heading => lattice.cell_at(point + heading * 2.0))
    if around.any(other => slab.owner(other) != slab.owner(cell)) { continue }
    spots.push((point, slab.mineral_at(cell)))
  }

  spots
}

// The mineral that a person would take a color for, or none for the dark liquid.
pub fn mineral_of(color: TestColor) -> Mineral? {
  TestColor { r, g, b, .. } = color
  if max(r, max(g, b)) < 100 and b > g > r { return none }
  if g > r and g > b { return :emerald }
  if b > r {
    return if g > r { :sapphire } else { :amethyst }
  }

  if g > b + 25 { :citrine } else { :ruby }
}
