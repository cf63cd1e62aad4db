// The game's state, and what the player can do to it.
import router
import ./rules/level { Level }
import ./rules/session { Session }

// A longer gap between frames is a stall, and the player shouldn't lose a flask to one.
const longest_frame_ms = 250.0

live chosen_level = Level.from_slug(router.query("flask") else "") else Level.lesson(1)

pub var session = Session(@chosen_level)

// The moment that the session has been brought up to, on the clock of frames and events.
var caught_up_to: F64? = none

task follow_address {
  restart on @chosen_level

  if @chosen_level != @session.level { @session = Session(@chosen_level) }
}

pub fn catch_up(now: F64) {
  last = @caught_up_to else now
  @caught_up_to = max(now, last)
  @session.advance((now - last).clamp(0.0, longest_frame_ms) / 1000.0)
}

// A press counts from when it was made, so a slow screen doesn't make it late or early.
pub fn press(time_stamp: F64) {
  catch_up(time_stamp)
  @session.press()
}
