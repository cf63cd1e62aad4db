// What's beside the flask: the level, the seeds to come, the score and the controls.
import ./controls { Controls, DropButton, TakeBack }
import ./game
import ./gem { Gem }
import ./verdict { Verdict }

pub view Panel() {
  live level = game.session.level

  <section class="panel">
    <hgroup>
      <p class="eyebrow">{@level.series()}</p>
      <h2>{@level.title()}</h2>
      <p class="advice">{@level.advice()}</p>
    </hgroup>
    <div class="standing">
      <Seeds/>
      <Flecks/>
    </div>
    <div class="actions">
      if game.is_over { <Verdict/> } else { <DropButton/> }

      // It stays put as the verdict comes and goes, so that a second click can't hit anything else.
      <TakeBack/>
      if not game.is_over { <Controls/> }
    </div>
  </section>
}

type SeedState = waiting | next | dropped | wasted

fn state_of(index: Int) -> SeedState {
  drops = game.session.round.drops
  if drops.get(index) is some(drop) {
    return if drop.is_wasted { :wasted } else { :dropped }
  }

  if index == drops.size and not game.is_over { :next } else { :waiting }
}

view Seeds() {
  live seeds = game.session.puzzle.setup.seeds

  <div class="seeds">
    <h3 class="eyebrow">"Seeds, in order"</h3>
    <ol>
      for i, seed in @seeds key i {
        state = state_of(i)
        <li class="seed-{state.name}">
          <Gem seed={seed}/>
          if state is :dropped | :wasted and game.session.can_go_back() {
            <button
              class="plain"
              aria-label="Go back to seed {i + 1}, the {seed.mineral.name}"
              on.click={game.go_back(i)}
            ></button>
          }
          <span class="sr-only">"{seed.mineral.title}, {state.name}"</span>
        </li>
      }
    </ol>
  </div>
}

// The fate of each fleck, grouped by mineral.
live fates = game.session.puzzle.flecks
  .sorted_by(fleck => Int(fleck.mineral))
  .map(fleck => (fleck.mineral, fleck.fate_in(game.session.round.flask)))

view Flecks() {
  live lost = @fates.count(((_, fate)) => fate == :lost)

  <div class="flecks">
    <h3 class="eyebrow">"Flecks"</h3>
    <p role="status">
      <b>"{game.session.caught()}"</b>
      " of {@fates.size} caught"
      if @lost > 0 { <span class="lost">", {@lost} lost"</span> }
    </p>
    <div class="pips" aria-hidden="true">
      for i, (mineral, fate) in @fates key i {
        <span class="fleck-{fate.name}"><Gem seed={mineral.emblem()}/></span>
      }
    </div>
  </div>
}
