// When a mouse or a finger on the flask or the main button counts as a press. Each pointer counts
// at most once: as it goes down, or as its click or tap ends. The second half of a double does
// neither, since double_click.stet keeps its click from getting here.
import ./double_click
import ./press
import ./screen

type Timing = as_it_goes_down | as_it_clicks

// When the latest pointer to go down counts.
var counts = Timing.as_it_goes_down

// A seed drops as the pointer goes down, since timing is the whole game. At other times a finger
// may be starting a swipe or a pinch. The mouse only waits to open a flask, as a link does.
fn timing_for(is_finger: Bool) -> Timing {
  waits = if is_finger { not press.would_drop } else { press.effect == :open_flask }
  if waits { :as_it_clicks } else { :as_it_goes_down }
}

pub fn on_down(event: PointerEvent) {
  // The page would pass this press on too late, when it may already have changed the game. So it's
  // passed on here, and stopped, or it would be heard again and taken for the next one.
  double_click.on_down(event)
  event.stop_propagation()
  if event.button != 0 or double_click.is_ignoring { return }
  is_finger = event.touch or event.pen
  @counts = timing_for(is_finger)
  if @counts == :as_it_clicks { return }
  if not is_finger { screen.hold_still() }
  press.perform(event.time_stamp)
}

// A click that had no pointer comes from assistive technology. No other click drops a seed, even if
// the game has carried on since its finger landed.
pub fn on_click(event: PointerEvent) {
  if event.click_count == 0 or (@counts == :as_it_clicks and not press.would_drop) {
    press.perform(event.time_stamp)
  }
}
