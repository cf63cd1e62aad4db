// What the panel says once the flask is solid.
import icons { Icon }
import ./address
import ./cabinet
import ./game
import ./rules/grade { Grade }
import ./screen { Part }
import ./sharing { CopyLink, SavePicture }

live missed = game.session.puzzle.flecks.size - game.session.caught()
live earned = Grade.of(game.session.caught(), game.session.puzzle.flecks.size)
live is_won = @earned == :flawless and not game.session.is_demo

live best = cabinet.kept.best(game.session.level)
live is_kept = not game.session.is_demo and @best == game.session.slab()
live is_tied = not game.session.is_demo and not @is_kept and @best?.caught == game.session.caught()

fn explanation() -> Text {
  round = game.session.round
  unused = round.setup.seeds.size - round.drops.size
  wasted = round.drops.count(drop => drop.is_wasted)
  if game.session.is_demo {
    return "That was the solution that the flecks were placed from."
  }

  if @missed == 0 { return "Every fleck is in a crystal of its own color." }
  if unused > 0 {
    return "The flask set with {unused.with_noun("seed", "seeds")} still in the dropper."
  }

  if wasted > 0 {
    return "{wasted.with_noun("seed", "seeds")} landed on solid crystal, and couldn't grow."
  }

  "{@missed.with_noun("fleck", "flecks")} ended up in the wrong color."
}

table aid_note(took_over: Bool, went_back: Bool, used_hints: Bool) -> Str {
  true  | _     | _     => "You took over, so this try wasn't unaided."
  false | false | false => "This try was unaided."
  false | true  | false => "You went back, so this try wasn't unaided."
  false | false | true  => "Hints was on, so this try wasn't unaided."
  false | true  | true  => "You went back and had Hints on, so it wasn't unaided."
}

// The focus goes to the words and not to a button, so that a late press of Space can't skip them.
pub view Verdict() {
  <div
    id={Part.verdict.id}
    class="verdict grade-{@earned.name}"
    tabindex="-1"
    on.mount={screen.focus(:verdict)}
    on.keydown.space={if event.target_is_self { event.prevent_default() }}
  >
    <h3>
      if game.session.is_demo { "Like so" } else { {@earned.title} }
    </h3>
    <p>{explanation()}</p>
    if @is_won {
      aid = game.session.aid
      <p class="aid" class.unaided={game.session.is_unaided()}>
        {aid_note(aid.took_over, aid.went_back, aid.used_hints)}
      </p>
    }
    <div class="choices">
      <button class.primary={not @is_won} on.click={game.restart()}>
        <Icon name={icons.rotate_ccw}/>
        if game.session.is_demo { "My turn" } else { "Try again" }
      </button>
      <button class.primary={@is_won} on.click={address.open_next()}>
        if game.session.level.next_lesson() is none { "A wild flask" } else { "Next flask" }
        <Icon name={icons.arrow_right}/>
      </button>
      if not game.session.is_demo {
        <SavePicture class="ghost" level={game.session.level} slab={game.session.slab()}/>
        <CopyLink class="ghost" level={game.session.level}/>
      }
    </div>
    if @is_tied {
      <div class="tie">
        <small><a href="#cabinet">"Your cabinet"</a> " has one as good."</small>
        <button on.click={cabinet.prefer(game.session.level, game.session.slab())}>
          "Keep this one instead"
        </button>
      </div>
    }
    if (@is_kept or @is_tied) and not cabinet.is_stored(game.session.level) {
      <small class="unstored">
        "This browser couldn't store the slab. Save its picture to keep it."
      </small>
    } else if @is_kept {
      <small>"This slab is now in " <a href="#cabinet">"your cabinet"</a> "."</small>
    }
  </div>
}
