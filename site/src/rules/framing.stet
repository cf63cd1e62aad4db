// How far the page has to scroll to show something.

// What's scrolled to stops this far from the edge, which leaves room for the flask's badge.
const widest_gap = 8

// A stretch of the page, in pixels down from the top of the window.
pub data Span { top: Int, bottom: Int } where top <= bottom

spec fn shows(span: Span, window_height: Int, scroll: Int) -> Bool {
  0 <= span.top - scroll and span.bottom - scroll <= window_height
}

// A scroll down the page is positive.
pub fn scroll_to_show(span: Span, window_height: Int) -> Int {
  claim if span.bottom - span.top <= window_height { shows(span, window_height, result) }
  claim if shows(span, window_height, 0) { result == 0 }

  gap = ((window_height - (span.bottom - span.top)) / 2).clamp(0, widest_gap)
  if span.top < 0 { return span.top - gap }
  if span.bottom > window_height { span.bottom + gap - window_height } else { 0 }
}
