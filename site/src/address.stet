// The page's address says which flask is open, so each has a link, and Back and Forward work.
import router
import time
import ./cabinet
import ./game
import ./rules/level { Level, wild_count }
import ./screen

live requested = router.query("flask").map(slug => Level.from_slug(slug))

// This is none for the first screen, which is also where a broken link leads.
pub live chosen_level = @requested else none
pub live is_broken = @requested is some(none)

task follow_address {
  restart on @chosen_level

  game.load(@chosen_level)
  if not game.is_welcome and router.arrival != :pushed { await undo_router_scroll() }
}

// After a link, a reload, Back or Forward, the router goes to the link's fragment, or to where the
// player last left this address. That suits the first screen, but it undoes a try's start, which
// has to have the flask in view and the focus on the main button. So the start is shown again.
fn undo_router_scroll() {
  // The router waits for the same drawing of the page, and the sleep lets it go first.
  await next_draw()
  await sleep(0s)
  screen.show_start(:drop_button)
}

// The flask that's open already starts over, and Back then still leads to the one before it.
pub fn open(level: Level) {
  if game.opened_level == level { game.restart() } else { router.push("?flask={level.slug()}") }
}

pub fn open_wild() { open(:wild(Random.below(wild_count))) }

pub fn open_daily() {
  open(:daily(time.date(Clock.now() + 1m * Window.utc_offset_minutes())))
}

pub fn open_suggestion() {
  if cabinet.kept.suggestion() is some(level) { open(level) } else { open_wild() }
}

pub fn open_next() {
  if game.session.level.next_lesson() is some(next) { open(next) } else { open_wild() }
}
