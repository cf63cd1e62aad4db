// The game's one button. A press means the same whether it comes from a key, the mouse or a finger,
// and on the flask or the main button.
import ./address
import ./clock
import ./game
import ./rules/seed { Seed }

pub type Effect = open_flask | carry_on | take_over | start_over | drop(Seed) | nothing

// What a press would do now. The main button's words and the press itself both go by this.
pub live effect = work_out_effect()

pub live would_drop = @effect is :drop(_)

// The cursor is a hand over a flask that's being played, for as long as the dropper shows. It goes
// with the last seed, even if a press would then end a pause or a demonstration.
pub live shows_hand = @effect != :open_flask and game.next_seed is not none

fn work_out_effect() -> Effect {
  if game.is_welcome { return :open_flask }
  if clock.is_paused { return :carry_on }
  if game.session.can_take_over() { return :take_over }
  if game.session.is_demo and not game.is_over { return :start_over }
  if game.next_seed is some(seed) { :drop(seed) } else { :nothing }
}

pub fn perform(time_stamp: F64) {
  // Taking over goes by what's shown, since catching up could drop another seed.
  if @effect == :take_over { return game.take_over() }

  // Anything else happens at the moment of the press, and isn't rounded to a frame.
  clock.catch_up(time_stamp)
  match @effect {
    :open_flask => address.open_suggestion()
    :carry_on => clock.carry_on()

    // If catching up dropped a demonstration's first seed, the button still read "My turn".
    :start_over | :take_over => game.restart()
    :drop(_) => game.drop_seed()
    :nothing => {}
  }
}
