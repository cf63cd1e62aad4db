test scroll_to_show {
  Span { top: 0, bottom: 288 }, 553   => 0
  Span { top: 265, bottom: 553 }, 553 => 0
  Span { top: -1, bottom: 287 }, 553  => -9
  Span { top: 266, bottom: 554 }, 553 => 9
  Span { top: -30, bottom: 258 }, 290 => -31
}
