// The canvas that the game is played on.
import browser
import ./clock
import ./game
import ./paint/scene { paint_scene }
import ./paint/tools { fresh_pen }
import ./pointer
import ./press
import ./screen { Part }

// More pixels than this cost frames, and can't be told apart.
const most_pixels = 1600

fn animate(canvas: HTMLCanvasElement) {
  loop {
    now = await Window.next_frame()
    clock.catch_up(now)
    if canvas.get_bounding_client_rect().bottom < 0.0 { continue }
    match_screen(canvas)
    pen = fresh_pen(canvas) else return
    paint_scene(pen, game.session, now / 1000.0)
  }
}

fn match_screen(canvas: HTMLCanvasElement) {
  pixels = (F64(canvas.client_width) * window.device_pixel_ratio).to_int_clamped(1, most_pixels)
  if canvas.width != pixels or canvas.height != pixels {
    canvas.width = pixels
    canvas.height = pixels
  }
}

pub view Stage() {
  <div id={Part.flask.id} class="stage" role="presentation" on.click={pointer.on_click(event)}>
    <canvas
      class.armed={press.would_drop}
      class.pressable={press.shows_hand}
      role="img"
      aria-label="The flask"
      on.pointerdown={pointer.on_down(event)}
      on.mount={await animate(element)}
    ></canvas>
    if clock.is_paused {
      <p class="banner">"Paused"</p>
    } else if game.session.is_demo and not game.is_welcome {
      <p class="banner">"One way to do it"</p>
    }
  </div>
}
