// Real time as the game gets it: at full speed, in slow motion, or not at all.
import ./game
import ./rules/stopwatch { Stopwatch }

pub var is_paused = false
pub var is_slow = false

// How far the game has been brought, on the clock of frames and events.
var stopwatch = Stopwatch()

// Someone who comes back to the tab shouldn't find the dropper already moving.
task pause_when_hidden {
  loop {
    await Window.wait_for(["visibilitychange"])
    if not Window.is_visible() { pause() }
  }
}

pub fn restart() {
  @is_paused = false
  @stopwatch = Stopwatch()
}

pub fn pause() { @is_paused = not game.is_over and not game.is_welcome }

pub fn carry_on() { @is_paused = false }

pub fn toggle_pause() {
  if @is_paused { carry_on() } else { pause() }
}

pub fn toggle_slow() { @is_slow = not @is_slow }

// Brings the game up to the moment of a frame or a press.
pub fn catch_up(now: F64) {
  seconds = @stopwatch.seconds_until(now)
  if @is_paused { return }

  // Slow motion is for aiming, so it ends with the last seed.
  game.advance(if @is_slow and game.next_seed is not none { seconds / 2.0 } else { seconds })
}
