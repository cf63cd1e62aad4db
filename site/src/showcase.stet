// The demonstration that plays by itself on the first screen.
import ./game
import ./rules/level { Level }
import ./rules/session { Session }

const shown_level = Level.wild(3)

// The first screen joins it this many seconds in, when there are crystals to see. Someone who
// prefers less motion joins it once it has set.
const lead = 9.0
const still_lead = 60.0

task repeat {
  run while game.is_welcome and game.is_over

  if prefers_stillness() { return }
  await sleep(5s)
  game.repeat_showcase()
}

fn prefers_stillness() -> Bool { Window.matches_media("(prefers-reduced-motion: reduce)") }

pub fn new_session() -> Session {
  var demo = Session(shown_level)
  demo.restart(is_demo: true)
  demo.advance(if prefers_stillness() { still_lead } else { lead })
  demo
}
