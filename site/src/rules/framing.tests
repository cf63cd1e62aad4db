test scroll_to_show {
  Span { top: 0, bottom: 288 }, 553   => 0
  Span { top: 265, bottom: 553 }, 553 => 0
  Span { top: -1, bottom: 287 }, 553  => -9
  Span { top: 266, bottom: 554 }, 553 => 9
  Span { top: -30, bottom: 258 }, 290 => -31
}

test "a start that has to scroll goes to the top of the page, or as near as shows the game" {
  (flask, button) = (Span { top: -57, bottom: 231 }, Span { top: 289, bottom: 339 })
  expect scroll_to_start(flask, button, 553, 200) == -200
  expect scroll_to_start(flask, button, 500, 200) == -153

  // Here there's only room for the flask.
  expect scroll_to_start(flask, button, 380, 200) == -141
}
