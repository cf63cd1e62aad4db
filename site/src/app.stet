import browser
import ./paint/tools { fresh_pen }
import ./paint/slab { paint_slab }
import ./rules/level { Level }
import ./rules/round { play }

fn paint(canvas: HTMLCanvasElement, level: Level) {
  pen = fresh_pen(canvas) else return
  puzzle = level.puzzle()
  paint_slab(pen, play(puzzle.setup, puzzle.solution).flask, puzzle.flecks)
}

view Page() {
  <main class="dark">
    for number in [9, 12] {
      <canvas
        width="760"
        height="760"
        role="img"
        aria-label="Slab {number}"
        on.mount={paint(element, :lesson(number))}
      ></canvas>
    }
  </main>
}
