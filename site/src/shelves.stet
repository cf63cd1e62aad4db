// The cabinet's shelves, which show each flask's best slab and are the way to choose a flask.
import browser
import icons { Icon }
import ./address
import ./attention
import ./cabinet
import ./clock
import ./paint/still { paint_slab }
import ./paint/tools { fresh_pen }
import ./rules/level { Level, all_lessons, lesson_count }
import ./rules/puzzle { count_caught }
import ./rules/slab { Slab }
import ./star { Star }
import ./viewer { Viewer }

pub view Shelves() {
  live flawless = all_lessons().count(level => cabinet.kept.is_flawless(level))
  live unaided = all_lessons().count(level => cabinet.kept.has_star(level))
  live extras = cabinet.kept.extras()

  <section id="cabinet" class="cabinet">
    <header>
      <h2>"Your cabinet"</h2>
      <p>
        "{@flawless} of {lesson_count} flawless"
        if @unaided > 0 { ", {@unaided} unaided" }
      </p>
    </header>
    <ul>
      for level in all_lessons() key level.slug() { <Tile level={level}/> }
    </ul>
    <header><h2>"Daily and wild flasks"</h2></header>
    if @extras.is_empty() {
      <p>"Finish a daily flask or a wild one, and its slab will be kept here."</p>
    } else {
      <ul>
        for level in @extras key level.slug() { <Tile level={level}/> }
      </ul>
    }
  </section>
}

view Tile(level: Level) {
  live best = cabinet.kept.best(level)

  <li class.flawless={cabinet.kept.is_flawless(level)}>
    <button class="plain tile" on.click={address.open(level)}>
      if @best is some(slab) {
        <SlabPicture
          key={slab}
          slab={slab}
          pixels={360}
          aria-hidden="true"
          on.miscount={cabinet.recount(level)}
        />
      } else if level is :lesson(number) {
        <span class="unplayed" aria-hidden="true">"{number}"</span>
      }
      <span class="title">{level.title()}</span>
      <small>{@best.map(slab => slab.summary()) else "Still liquid"}</small>
      <Star level={level}/>
    </button>
    if @best is some(slab) { <LookCloser level={level} slab={slab}/> }
  </li>
}

view LookCloser(level: Level, slab: Slab) {
  var is_open = false

  <button
    class="ghost icon look"
    aria-label="Look at {level.title()}"
    on.click={
      clock.pause()
      attention.reclaim_space_key(event)
      @is_open = true
    }
  >
    <Icon name={icons.maximize_2}/>
  </button>
  if @is_open {
    <Viewer level={level} slab={slab} on.close={@is_open = false}/>
  }
}

// Growing a slab takes a moment, so a picture isn't painted until it's about to be scrolled to.
// That's also the first chance to see that its saved score is wrong.
pub view SlabPicture(slab: Slab, pixels: Int, on.miscount, ...canvas) {
  var is_near = false

  fn paint(canvas: HTMLCanvasElement) {
    IntersectionObserver(
      entries => @is_near = entries.any(entry => entry.is_intersecting),
      root_margin: "800px",
    ).observe(canvas)
    await until @is_near
    flask = slab.regrown()
    if fresh_pen(canvas) is some(pen) { paint_slab(pen, flask, slab.flecks) }
    if count_caught(slab.flecks, flask) != slab.caught { await on.miscount() }
  }

  <canvas width={pixels} height={pixels} on.mount={await paint(element)} ...></canvas>
}
