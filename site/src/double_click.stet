// Ignores the second half of a double click or tap, whose first half has changed what's under it.
// Stet drops some such clicks by itself, but not their presses, which drop seeds and move the
// focus.
import browser

// A press is a second half if it's this soon after the first ended, and this near.
const longest_gap_ms = 500.0
const furthest_pixels = 40.0

type State =
  // Every press counts, so two quick ones in play drop two seeds.
  | counting
  // The page has changed since the latest press that counted, so the next may be a second half.
  | wary
  // The latest press is a second half, and its click hasn't come yet.
  | ignoring

type Happening = page_changed | doubling_press | other_press | click | key_or_swipe

// An ignored click leaves it wary, so the third of a triple is ignored too if it's soon enough.
table after(state: State, happening: Happening) -> State {
  :counting          | :page_changed           => :wary
  :wary or :ignoring | :doubling_press         => :ignoring
  _                  | :other_press            => :counting
  :ignoring          | :click or :key_or_swipe => :wary
  _                  | _                       => state
}

data Click { time_ms: F64, x: F64, y: F64 }

var state = State.counting

// The end of the latest click or tap that counted, unless there's been a key or a swipe since.
var latest: Click? = none

pub live is_ignoring = @state == :ignoring

fn hear(happening: Happening) { @state = after(@state, happening) }

// Call this whatever changed the page. If a key did, there's no click for a press to double.
pub fn note_page_changed() { hear(:page_changed) }

// These hear each event before any control does.
task listen {
  window.on_mousedown(event => swallow_if_ignoring(event), capture: true)
  window.on_click(event => swallow_if_ignoring(event), capture: true)
  window.on_keydown(_ => on_key_or_swipe(), capture: true)
  window.on_pointercancel(_ => on_key_or_swipe(), capture: true)
  await until false
}

// A press and its release come from handlers in the markup, since only those have time stamps that
// follow a test's clock. Each press has to be heard once, before anything acts on it. The page
// passes on all of them, except those that pointer.stet does.
pub fn on_down(press: PointerEvent) {
  is_doubling = @latest?.is_doubled_by(press) == true and not counts_every_press(press)
  hear(if is_doubling { :doubling_press } else { :other_press })
}

fn Click.is_doubled_by(self, press: PointerEvent) -> Bool {
  press.time_stamp - @time_ms <= longest_gap_ms
    and (press.client_x - @x).hypot(press.client_y - @y) <= furthest_pixels
}

// A control that's meant to be clicked several times in a row says so with this attribute.
fn counts_every_press(press: PointerEvent) -> Bool {
  browser.event_of(press.handle)?.target_element?.closest("[data-counts-every-press]") is not none
}

pub fn on_up(release: PointerEvent) {
  if @is_ignoring { return }
  @latest = Click { time_ms: release.time_stamp, x: release.client_x, y: release.client_y }
}

fn on_key_or_swipe() {
  @latest = none
  hear(:key_or_swipe)
}

// A mousedown would move the focus, and a click would press a control. A click that had no pointer
// comes from a key or from assistive technology, and always counts.
fn swallow_if_ignoring(event: MouseEvent) {
  if not @is_ignoring or event.detail == 0 { return }
  event.prevent_default()
  event.stop_propagation()
  if event.type == "click" { hear(:click) }
}
