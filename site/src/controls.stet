// The buttons that play the game.
import icons { Icon }
import ./attention
import ./clock
import ./game
import ./gem { Gem }
import ./keys { press_by_key }
import ./pointer
import ./press
import ./screen { Part }

pub view DropButton() {
  <button
    id={Part.drop_button.id}
    class="primary main"
    class.armed={press.would_drop}
    aria-disabled={press.effect == :nothing}
    on.pointerdown={pointer.on_down(event)}
    on.click={pointer.on_click(event)}
    on.keydown={if event.key is " " | "Enter" { press_by_key(event) }}
    on.keyup.space.prevent={}
  >
    match press.effect {
      :carry_on => "Carry on"
      :take_over => "Take over"
      :start_over => "My turn"
      :drop(seed) => {
        <Gem seed={seed}/>
        "Drop the {seed.mineral.name}"
      }
      :nothing => "Crystallizing…"

      // The first screen has a button of its own.
      :open_flask => {}
    }
  </button>
}

// Quick clicks on it take back one seed each, even if the first has scrolled the page a little.
pub view TakeBack() {
  <Control
    id="take-back"
    data-counts-every-press=""
    icon={icons.undo_2}
    label="Take back"
    disabled={not game.session.can_go_back()}
    on.click={game.take_back()}
  />
}

pub view Controls() {
  <div class="controls" role="presentation" on.click={attention.reclaim_space_key(event)}>
    <Control icon={icons.rotate_ccw} label="Start over" on.click={game.restart()}/>
    <Control
      icon={icons.pause}
      label="Pause"
      aria-pressed={clock.is_paused}
      on.click={clock.toggle_pause()}
    />
    <Control
      icon={icons.snail}
      label="Slow"
      aria-pressed={clock.is_slow}
      on.click={clock.toggle_slow()}
    />
    <Control
      icon={icons.lightbulb}
      label="Hints"
      aria-pressed={game.session.shows_hints}
      on.click={game.toggle_hints()}
    />
    <Control icon={icons.eye} label="Show me" on.click={game.demonstrate()}/>
  </div>
}

view Control(icon: icons.Drawing, label: Str, ...button) {
  <button class="ghost" ...><Icon name={icon}/>{label}</button>
}
