// How to play.
import icons { Icon }
import widgets/dialog
import widgets/shortcuts
import ./clock
import ./gem { Gem }
import ./keys
import ./rules/seed { Mineral, Seed }
import ./screen

var is_open = false

pub fn show() {
  clock.pause()
  @is_open = true
}

// The dialog gives the focus back to the button that opened it, where Space would open it again.
fn close() {
  @is_open = false
  screen.focus(:drop_button)
}

pub view Help() {
  if @is_open {
    <dialog.Dialog class="help" aria-label="How to play" on.close={close()}>
      <button class="ghost icon close" aria-label="Close" on.click={close()}>
        <Icon name={icons.x}/>
      </button>
      <h2>"How to play"</h2>
      <ol>
        <li>
          "Click the flask, tap it or press Space to drop the next seed. Nothing grows until your first press, so you can wait for as many laps as you like."
        </li>
        <li>
          "The first crystal to reach a spot keeps it, and a tie goes to the older seed. Crystals can grow round one another, but never through."
        </li>
        <li>"A seed that lands on a crystal is wasted."</li>
        <li>
          "Catch each fleck in a crystal of its own color. There's always a way to catch them all, starting in the dropper's first five seconds."
        </li>
        <li>
          "Take back, or Z, returns the last seed to the dropper, and pauses at the press before it. To go further back, click or tap a fallen seed in the row."
        </li>
        <li>
          "Show me plays a solution. Between its first seed and its last you can take over, by the main button, Space or the flask. The fallen seeds stay, and the game pauses at the last of them."
        </li>
        <li>
          "A Flawless try earns its flask a star if it's unaided: you didn't take over or go back, and Hints was off from your first press to your last. Slow and Pause are allowed, and going back to the first seed begins a fresh try."
        </li>
      </ol>
      <div class="reference">
        <ul>
          for mineral in Mineral.all {
            <li>
              <Gem seed={Seed { mineral }}/>
              <span>"{mineral.title} " <small>{mineral.habit}</small></span>
            </li>
          }
        </ul>
        <shortcuts.Sheet commands={keys.commands}/>
      </div>
    </dialog.Dialog>
  }
}
