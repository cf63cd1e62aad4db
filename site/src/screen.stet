// Scrolling the page and moving the focus, which are kept apart. A browser scrolls to whatever gets
// the focus unless it's told not to, so the game doesn't use `autofocus`.
import browser
import page
import ./rules/framing { Span, scroll_to_show, scroll_to_start }

// The parts of the page that get the focus or are scrolled to. The style sheets use these ids too.
pub table Part | id: Literal {
  flask        | "flask"
  drop_button  | "drop"
  play_button  | "play"
  verdict      | "verdict"
}

fn Part.element(self) -> Element? { document.get_element_by_id(@id) }

// This does nothing if the part isn't there, as the drop button isn't on the first screen.
pub fn focus_now(part: Part) {
  if part.element() is some(element) { element.focus(prevent_scroll: true) }
}

// This is for an element that the same event may have yet to draw.
pub action focus(part: Part) {
  restart if running

  await next_draw()
  focus_now(part)
}

// The page mustn't scroll before a click is over, or it would end on whatever came under the
// pointer.
pub action hold_still() {
  restart if running

  await Window.wait_for(["pointerup", "contextmenu"])
}

pub action show_flask() {
  restart if running

  await until not hold_still.running
  await next_draw()
  scroll(distance_to_flask() else return)
}

pub fn shows_flask() -> Bool { distance_to_flask() == 0 }

fn distance_to_flask() -> Int? { scroll_to_show(try span_of(:flask), Window.size().1) }

// Gives the main button the focus too, so that Space presses it.
pub action show_start(main_button: Part) {
  restart if running

  focus(main_button)
  await until not hold_still.running
  await next_draw()
  (some(flask), some(button)) = (span_of(:flask), span_of(main_button)) else return
  scroll(scroll_to_start(flask, button, Window.size().1, window.scroll_y.to_int() else return))
}

fn span_of(part: Part) -> Span? {
  box = try page.rect(page.id_selector(part.id))
  Span { top: try box.y.floor().to_int(), bottom: try (box.y + box.height).ceil().to_int() }
}

fn scroll(pixels: Int) {
  if pixels != 0 { window.scroll_by(0, pixels) }

  // After a pinch, only part of the window is on the screen.
  if Part.flask.element() is some(flask) {
    flask.scroll_into_view(block: :nearest, inline: :nearest)
  }
}
