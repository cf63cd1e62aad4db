// Scrolling the page and moving the focus, which are kept apart. A browser scrolls to whatever gets
// the focus unless it's told not to, so the game doesn't use `autofocus`.
import browser
import page
import ./rules/framing { Span, scroll_to_show }

pub fn focus_now(id: Str) {
  if document.get_element_by_id(id) is some(element) { element.focus(prevent_scroll: true) }
}

// This is for an element that the same event may have yet to draw.
pub action focus(id: Text) {
  restart if running

  await next_draw()
  focus_now(id)
}

pub action show_flask() {
  restart if running

  await next_draw()
  scroll(scroll_to_show(span_of("#flask") else return, Window.size().1))
}

fn span_of(selector: Str) -> Span? {
  box = try page.rect(selector)
  Span { top: try box.y.floor().to_int(), bottom: try (box.y + box.height).ceil().to_int() }
}

fn scroll(pixels: Int) {
  if pixels != 0 { window.scroll_by(0, pixels) }

  // After a pinch, only part of the window is on the screen.
  if document.get_element_by_id("flask") is some(flask) {
    flask.scroll_into_view(block: :nearest, inline: :nearest)
  }
}
