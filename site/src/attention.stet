// Keeps the player with the game: the focus where Space is a press, the flask in view, and a double
// click from landing on something new.
import ./double_click
import ./screen { Part }

// The ways that the game can jump to another moment. A start names its screen's main button.
pub type Jump = start(Part) | going_back | taking_over

pub fn follow(jump: Jump) {
  // Going back only puts something else under the pointer if it has to scroll.
  if jump != :going_back or not screen.shows_flask() { double_click.note_page_changed() }

  match jump {
    :start(button) => screen.show_start(button)

    // The control that went back may be gone or disabled now, and Space has to carry on.
    :going_back => {
      screen.focus(:drop_button)
      screen.show_flask()
    }

    // That took a press, so the focus is already where Space makes another.
    :taking_over => screen.show_flask()
  }
}

// After a real click on some other button, Space should drop a seed and not click that again. The
// focus moves at once and without scrolling, so a dialog that the click opens gives it back there.
pub fn reclaim_space_key(click: PointerEvent) {
  if click.click_count > 0 { screen.focus_now(:drop_button) }
}
