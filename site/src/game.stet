// The game's state, and what the player can do to it.
import router
import time
import ./cabinet
import ./double_click
import ./rules/level { Level, wild_count }
import ./rules/session { Session }
import ./rules/stopwatch { Stopwatch }
import ./screen

// The first screen demonstrates this flask, and joins it this many seconds in.
const showcase = Level.wild(3)
const showcase_lead = 9.0

live requested = router.query("flask").map(slug => Level.from_slug(slug))
live chosen_level = @requested else none
pub live is_address_unknown = @requested is some(none)

// This is none on the first screen.
var opened_level = @chosen_level
pub live is_welcome = @opened_level is none

pub var session = session_for(@chosen_level)
pub var is_paused = false
pub var is_slow = false

pub live next_seed = @session.round.next_seed()
pub live is_over = @session.round.is_over()

// How far the session has been brought, on the clock of frames and events.
var stopwatch = Stopwatch()

task follow_address {
  restart on @chosen_level

  if @chosen_level != @opened_level {
    @opened_level = @chosen_level
    @session = session_for(@chosen_level)
  }

  begin()

  // Next the router may scroll to a link's fragment, or to where the player last left this address.
  // That suits the first screen, but a try has to start in view.
  if @is_welcome or router.arrival == :pushed { return }
  await next_draw()
  await sleep(0s)
  screen.show_start("drop")
}

task repeat_showcase {
  run while @is_welcome and @is_over

  if prefers_stillness() { return }
  await sleep(5s)
  @session.restart(is_demo: true)
}

// Someone who comes back to the tab shouldn't find the dropper already moving.
task pause_when_hidden {
  loop {
    await Window.wait_for(["visibilitychange"])
    if not Window.is_visible() { pause() }
  }
}

fn prefers_stillness() -> Bool { Window.matches_media("(prefers-reduced-motion: reduce)") }

fn session_for(level: Level?) -> Session {
  if level is some(chosen) { return Session(chosen) }
  var demo = Session(showcase)
  demo.restart(is_demo: true)
  demo.advance(if prefers_stillness() { 60.0 } else { showcase_lead })
  demo
}

// The focus goes to the button that drops a seed, so that Space does that and nothing else.
fn begin() {
  @is_paused = false
  @stopwatch = Stopwatch()
  double_click.ignore_second_half()
  screen.show_start(if @is_welcome { "play" } else { "drop" })
}

// After a real click on some other button, Space should drop a seed and not click that again. The
// focus moves at once and without scrolling, so a dialog that the click opens gives it back there.
pub fn reclaim_space_key(click: PointerEvent) {
  if click.click_count > 0 { screen.focus_now("drop") }
}

pub fn open(level: Level) {
  if @opened_level == level { restart() } else { router.push("?flask={level.slug()}") }
}

pub fn open_wild() { open(:wild(Random.below(wild_count))) }

pub fn open_daily() {
  open(:daily(time.date(Clock.now() + 1m * Window.utc_offset_minutes())))
}

pub fn open_suggestion() {
  if cabinet.kept.suggestion() is some(level) { open(level) } else { open_wild() }
}

pub fn go_on() {
  if @session.level.next_lesson() is some(next) { open(next) } else { open_wild() }
}

pub fn restart() {
  @session.restart()
  begin()
}

pub fn demonstrate() {
  @session.restart(is_demo: true)
  begin()
}

// The flask may be out of view, even for a pointer that's on the panel.
pub fn go_back(seed: Size) {
  @session.go_back(seed)
  pause()
  if not screen.shows_flask() { double_click.ignore_second_half() }
  screen.focus("drop")
  screen.show_flask()
}

pub fn take_back() {
  if @session.seed_to_take_back() is some(seed) { go_back(seed) }
}

pub fn take_over() {
  @session.take_over()
  pause()
  double_click.ignore_second_half()
  screen.show_flask()
}

pub fn toggle_hints() { @session.toggle_hints() }

pub fn toggle_slow() { @is_slow = not @is_slow }

pub fn pause() { @is_paused = not @is_over and not @is_welcome }

pub fn toggle_pause() {
  if @is_paused { @is_paused = false } else { pause() }
}

pub fn catch_up(now: F64) {
  seconds = @stopwatch.seconds_until(now)
  if not @is_paused { advance(seconds) }
}

fn advance(seconds: F64) {
  had_seed = @next_seed is not none

  // Slow motion is for aiming, so it ends with the last seed.
  @session.advance(if @is_slow and had_seed { seconds / 2.0 } else { seconds })
  offer_if_decided(had_seed)
}

pub fn drop_seed() {
  had_seed = @next_seed is not none
  @session.press()
  offer_if_decided(had_seed)
}

// Nothing can change a slab once the last seed has fallen, or the flask has set without it. It's
// offered in just that step, so that it's safe if the player leaves, and a discard is final.
fn offer_if_decided(had_seed: Bool) {
  if had_seed and @next_seed is none and not @session.is_demo {
    cabinet.offer(@session.level, @session.slab(), @session.is_unaided())
  }
}
