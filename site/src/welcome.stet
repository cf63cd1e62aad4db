// The first screen, which says what the game is while a demonstration plays beside it.
import icons { Icon }
import ./address
import ./cabinet
import ./gem { Gem }
import ./rules/seed { Mineral }
import ./screen { Part }

pub view Welcome() {
  live suggestion = cabinet.kept.suggestion()

  <section class="welcome">
    <div class="gems">
      for mineral in Mineral.all { <Gem seed={mineral.emblem()}/> }
    </div>
    <h2>"One speck, and it all turns to crystal."</h2>
    <p>
      "A dropper wanders over the flask. Each press lets a seed fall, and its crystal spreads until it meets another."
    </p>
    <p>"Catch every fleck in a crystal of its own color, and keep the slab."</p>
    if address.is_broken {
      <p class="unknown" role="alert">"That link doesn't lead to a flask."</p>
    }
    <button id={Part.play_button.id} class="primary main" on.click={address.open_suggestion()}>
      match @suggestion {
        some(:lesson(1)) => "Play"
        some(level) => "Carry on with {level.title()}"
        none => "Play a wild flask"
      }
      <Icon name={icons.arrow_right}/>
    </button>
    <small>"It takes one button: click, tap or press Space."</small>
  </section>
}
