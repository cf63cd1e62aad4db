// When a mouse or a finger on the flask or the main button counts as a press.
import ./double_click
import ./press
import ./screen

// Whether the latest pointer to go down will only count if it ends in a click or a tap.
var awaits_click = false

// A seed drops as the pointer goes down, since timing is the whole game. At other times a finger
// may be starting a swipe or a pinch, and so may a pen.
pub fn on_down(event: PointerEvent) {
  double_click.on_down(event)
  if event.button != 0 or double_click.is_ignoring { return }
  is_finger = event.touch or event.pen
  @awaits_click = if is_finger { not press.would_drop } else { press.effect == :open_flask }
  if @awaits_click { return }
  if not is_finger { screen.hold_still() }
  press.perform(event.time_stamp)
}

// A click that had no pointer comes from assistive technology. No other click drops a seed, even if
// the game has carried on since its finger landed.
pub fn on_click(event: PointerEvent) {
  if event.click_count == 0 or (@awaits_click and not press.would_drop) {
    press.perform(event.time_stamp)
  }
}
