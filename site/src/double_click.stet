// Ignores the second half of a double click or tap, whose first half has changed what's under it.
// Stet drops some such clicks by itself, but not their presses, which drop seeds and move the
// focus.
import browser

// A press is a second half if it's this soon after the first ended, and this near.
const longest_gap_ms = 500.0
const furthest_pixels = 40.0

data Click { time_ms: F64, x: F64, y: F64 }

fn Click.is_doubled_by(self, press: PointerEvent) -> Bool {
  press.time_stamp - @time_ms <= longest_gap_ms
    and (press.client_x - @x).hypot(press.client_y - @y) <= furthest_pixels
}

// The end of the latest click or tap that counted, unless there's been a key or a swipe since.
var latest: Click? = none
var is_first_half = false

// Whether the latest press is a second half.
pub var is_ignoring = false

// This is about the click or tap that the page is answering.
pub fn ignore_second_half() { @is_first_half = true }

// The page calls this for each press. A control that acts on a press calls it first, in its place.
pub fn on_down(press: PointerEvent) {
  press.stop_propagation()
  @is_ignoring = @is_first_half and @latest?.is_doubled_by(press) == true and not takes_back(press)
  if not @is_ignoring { @is_first_half = false }
}

pub fn on_up(event: PointerEvent) {
  if @is_ignoring { return }
  @latest = Click { time_ms: event.time_stamp, x: event.client_x, y: event.client_y }
}

fn takes_back(press: PointerEvent) -> Bool {
  browser.event_of(press.handle)?.target_element?.closest("#take-back") is not none
}

// These hear each event before any control does.
task listen {
  window.on_mousedown(event => swallow_if_ignoring(event), capture: true)
  window.on_click(event => swallow_if_ignoring(event), capture: true)
  window.on_keydown(_ => forget(), capture: true)
  window.on_pointercancel(_ => forget(), capture: true)
  await until false
}

fn forget() {
  @latest = none
  @is_ignoring = false
}

// A click that had no pointer comes from a key, or from assistive technology.
fn swallow_if_ignoring(event: MouseEvent) {
  if not @is_ignoring or event.detail == 0 { return }
  event.prevent_default()
  event.stop_propagation()
  if event.type == "click" { @is_ignoring = false }
}
