// Scrolling the page and moving the focus, which are kept apart. A browser scrolls to whatever gets
// the focus unless it's told not to, so the game doesn't use `autofocus`.
import browser
import page
import ./rules/framing { Span, scroll_to_show, scroll_to_start }

pub fn focus_now(id: Str) {
  if document.get_element_by_id(id) is some(element) { element.focus(prevent_scroll: true) }
}

// This is for an element that the same event may have yet to draw.
pub action focus(id: Text) {
  restart if running

  await next_draw()
  focus_now(id)
}

// The page mustn't scroll before a click is over, or it would end on whatever came under the
// pointer.
pub action hold_still() {
  restart if running

  await Window.wait_for(["pointerup", "contextmenu"])
}

pub action show_flask() {
  restart if running

  await until not hold_still.running
  await next_draw()
  scroll(distance_to_flask() else return)
}

pub fn shows_flask() -> Bool { distance_to_flask() == 0 }

fn distance_to_flask() -> Int? { scroll_to_show(try span_of("flask"), Window.size().1) }

// Gives the main button the focus too, so that Space presses it.
pub action show_start(button_id: Text) {
  restart if running

  focus(button_id)
  await until not hold_still.running
  await next_draw()
  (some(flask), some(button)) = (span_of("flask"), span_of(button_id)) else return
  scroll(scroll_to_start(flask, button, Window.size().1, window.scroll_y.to_int() else return))
}

fn span_of(id: Str) -> Span? {
  box = try page.rect(page.id_selector(id))
  Span { top: try box.y.floor().to_int(), bottom: try (box.y + box.height).ceil().to_int() }
}

fn scroll(pixels: Int) {
  if pixels != 0 { window.scroll_by(0, pixels) }

  // After a pinch, only part of the window is on the screen.
  if document.get_element_by_id("flask") is some(flask) {
    flask.scroll_into_view(block: :nearest, inline: :nearest)
  }
}
