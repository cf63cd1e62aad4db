// Seeds in the Flask. The rules are in rules/, the drawing is in paint/, and the try that's being
// played is in game.stet.
import widgets/toasts
import ./clock
import ./double_click
import ./game
import ./help { Help }
import ./keys
import ./masthead { Masthead }
import ./panel { Panel }
import ./rules/session { Session }
import ./shelves { Shelves }
import ./sounds
import ./speaker { BrowserSpeaker, Speaker }
import ./stage { Stage }
import ./welcome { Welcome }

with Speaker = BrowserSpeaker {}

// Whichever control drops a seed, its handler brings the game up to date first, and doesn't leave
// it at the last frame.
claim before Session.press { clock.catch_up returned _ }

// The page takes the focus when a click gives it to nothing else. With nothing in focus, it would
// only get a copy of each key's event, with a later time stamp.
view Page() {
  <div
    class="page dark"
    tabindex="-1"
    on.keydown={keys.on_key(event)}
    on.pointerdown={double_click.on_down(event)}
    on.pointerup={
      double_click.on_up(event)
      sounds.wake()
    }
  >
    <Masthead/>
    <main>
      <div class="bench">
        <Stage/>
        if game.is_welcome { <Welcome/> } else { <Panel/> }
      </div>
      <Shelves/>
    </main>
    <Help/>
    <toasts.ToastList/>
  </div>
}
