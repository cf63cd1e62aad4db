// How far the page has to scroll to show something.

// What's scrolled to stops this far from the edge, which leaves room for the flask's badge.
const widest_gap = 8

// A stretch of the page, in pixels down from the top of the window.
pub data Span { top: Int, bottom: Int } where top <= bottom

spec fn shows(span: Span, window_height: Int, scroll: Int) -> Bool {
  0 <= span.top - scroll and span.bottom - scroll <= window_height
}

// A scroll down the page is positive.
pub fn scroll_to_show(span: Span, window_height: Int) -> Int {
  claim if span.bottom - span.top <= window_height { shows(span, window_height, result) }
  claim if shows(span, window_height, 0) { result == 0 }

  gap = ((window_height - (span.bottom - span.top)) / 2).clamp(0, widest_gap)
  if span.top < 0 { return span.top - gap }
  if span.bottom > window_height { span.bottom + gap - window_height } else { 0 }
}

// A try starts with the flask in view, and its button too if both fit. If that takes a scroll, it
// goes as near the top of the page as it can, where the flask's title and advice are.
pub fn scroll_to_start(flask: Span, button: Span, window_height: Int, scrolled: Int) -> Int {
  claim if flask.bottom - flask.top <= window_height { shows(flask, window_height, result) }
  claim every scroll: Int {
    if shows(flask, window_height, scroll) and shows(button, window_height, scroll) {
      shows(flask, window_height, result) and shows(button, window_height, result)
    }
  }

  claim if shows(flask, window_height, 0) and shows(button, window_height, 0) { result == 0 }

  both = Span { top: min(flask.top, button.top), bottom: max(flask.bottom, button.bottom) }
  wanted = if both.bottom - both.top <= window_height { both } else { flask }
  if scroll_to_show(wanted, window_height) == 0 { return 0 }
  from_top = Span { top: wanted.top + scrolled, bottom: wanted.bottom + scrolled }
  scroll_to_show(from_top, window_height) - scrolled
}
