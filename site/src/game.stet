// The try or the demonstration that's on the screen, and what the player can do to it.
import ./address
import ./attention
import ./cabinet
import ./clock
import ./rules/level { Level }
import ./rules/session { Session }
import ./showcase

// This is none on the first screen.
pub var opened_level = address.chosen_level
pub var session = session_for(address.chosen_level)

pub live is_welcome = @opened_level is none
pub live next_seed = @session.round.next_seed()
pub live is_over = @session.round.is_over()

fn session_for(level: Level?) -> Session {
  if level is some(chosen) { Session(chosen) } else { showcase.new_session() }
}

// A flask takes a moment to design, so the one that the page opened with isn't made again.
pub fn load(level: Level?) {
  if level != @opened_level {
    @opened_level = level
    @session = session_for(level)
  }

  begin()
}

fn begin() {
  clock.restart()
  attention.follow(:start(if @is_welcome { :play_button } else { :drop_button }))
}

pub fn restart() {
  @session.restart()
  begin()
}

pub fn demonstrate() {
  @session.restart(is_demo: true)
  begin()
}

// The player didn't ask for this one, so it leaves the focus and the page where they are.
pub fn repeat_showcase() { @session.restart(is_demo: true) }

pub fn go_back(seed: Size) {
  @session.go_back(seed)
  clock.pause()
  attention.follow(:going_back)
}

pub fn take_back() {
  if @session.seed_to_take_back() is some(seed) { go_back(seed) }
}

pub fn take_over() {
  @session.take_over()
  clock.pause()
  attention.follow(:taking_over)
}

pub fn toggle_hints() { @session.toggle_hints() }

pub fn advance(seconds: F64) {
  had_seed = @next_seed is not none
  @session.advance(seconds)
  offer_if_decided(had_seed)
}

pub fn drop_seed() {
  had_seed = @next_seed is not none
  @session.press()
  offer_if_decided(had_seed)
}

// Nothing can change a slab once the last seed has fallen, or the flask has set without it. It's
// offered in just that step, so that it's safe if the player leaves, and a discard is final.
fn offer_if_decided(had_seed: Bool) {
  if had_seed and @next_seed is none and not @session.is_demo {
    cabinet.offer(@session.level, @session.slab(), @session.is_unaided())
  }
}
