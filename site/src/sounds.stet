// Glassy chimes that follow the game. The game doesn't know about them.
import storage
import ./game
import ./speaker { Speaker }

live muted = storage.slot("muted", false)

pub live is_on = not @muted.value

pub fn toggle() { @muted.set(@is_on) }

// A seed drops as a finger lands, but a browser only allows the first sound once it has lifted.
pub fn wake() {
  if @is_on { Speaker.wake() }
}

// The things that make a sound each time there's one more of them.
data Tally { landed: Int, wasted: Int, caught: Int, lost: Int, is_over: Bool }

live tally = Tally {
  landed: game.session.round.flask.crystals.size,
  wasted: game.session.round.drops.count(drop => drop.is_wasted),
  caught: game.session.caught(),
  lost: game.session.puzzle.flecks.count(fleck => fleck.fate_in(game.session.round.flask) == :lost),
  is_over: game.is_over,
}

var heard = @tally

task follow_game {
  restart on @tally

  if @is_on and not game.is_welcome { play_changes(@heard, @tally) }
  @heard = @tally
}

fn play_changes(before: Tally, now: Tally) {
  if now.landed > before.landed { Speaker.ring(note(now.landed - 4), 0.7, delay: 0.0) }
  if now.wasted > before.wasted { Speaker.ring(note(-8), 0.15, delay: 0.0) }
  if now.lost > before.lost { Speaker.ring(note(-6) * 0.94, 0.5, delay: 0.0) }

  // Each fleck rings a step higher than the last, over two octaves.
  for count in before.caught..now.caught {
    Speaker.ring(note(3 + count % 10), 1.2, delay: 0.06 * F64(count - before.caught))
  }

  if now.is_over and not before.is_over {
    chord: List<Int> = if now.lost == 0 { [0, 2, 3, 5, 7, 10] } else { [-1, 0, 2] }
    for i, step in chord { Speaker.ring(note(step), 2.2, delay: 0.09 * F64(i)) }
  }
}

// The frequency of a step of the pentatonic scale, in which any notes sound well together.
fn note(step: Int) -> F64 {
  semitones = 12 * step.floor_div(5) + [0, 2, 4, 7, 9][step.floor_mod(5)]
  392.0 * (F64(semitones) / 12.0).exp2()
}

expect [0, 5, -5].map(note) == [392.0, 784.0, 196.0]
