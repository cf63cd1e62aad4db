// The keyboard.
import widgets/shortcuts { Command }
import ./address
import ./clock
import ./game
import ./help
import ./press
import ./screen
import ./sounds

pub type Shortcut = take_back | restart | pause | slow | hints | next | mute | help

pub const commands: List<Command<Shortcut>> = [
  Command { id: :take_back, label: "Take back", keys: "z" },
  Command { id: :restart, label: "Start over", keys: "r" },
  Command { id: :pause, label: "Pause", keys: "p" },
  Command { id: :slow, label: "Slow motion", keys: "s" },
  Command { id: :hints, label: "Hints", keys: "h" },
  Command { id: :next, label: "Next flask", keys: "n" },
  Command { id: :mute, label: "Sound on or off", keys: "m" },
  Command { id: :help, label: "How to play", keys: "?" },
]

var listener = shortcuts.Listener()

// Space is left to any button that has the focus.
pub fn on_key(event: KeyEvent) {
  if event.key == " " and event.target_is_self { return press_by_key(event) }
  if event.repeat { return }
  shortcut = @listener.press(event, commands) else return
  if shortcut == :pause { return_to_flask() }
  match shortcut {
    :help => help.show()
    :mute => sounds.toggle()
    _ if game.is_welcome => {}
    :take_back => game.take_back()
    :restart => game.restart()
    :pause => clock.toggle_pause()
    :slow => clock.toggle_slow()
    :hints => game.toggle_hints()
    :next => address.open_next()
  }
}

// A key that's held down drops one seed, and not all of them.
pub fn press_by_key(event: KeyEvent) {
  event.prevent_default()
  event.stop_propagation()
  if event.repeat { return }
  return_to_flask()
  press.perform(event.time_stamp)
}

// A key can end a pause from as far away as the cabinet. A pointer that ends one is on the game
// already, and the page mustn't move under it.
fn return_to_flask() {
  if clock.is_paused { screen.show_flask() }
}
