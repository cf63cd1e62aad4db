// A slab as a picture to keep: on a dark ground, with a caption like a museum's.
import browser
import ../rules/level { Level }
import ../rules/slab { Slab }
import ./still { paint_slab }
import ./tools { Pen, fresh_pen }

const width = 1800
const height = 2100
const margin = 60

const serif = `"Iowan Old Style", "Palatino Linotype", Palatino, Georgia, serif`

pub fn plate(level: Level, slab: Slab) -> HTMLCanvasElement? {
  picture = blank_canvas(width - 2 * margin, width - 2 * margin)
  paint_slab(try fresh_pen(picture), slab.regrown(), slab.flecks)

  canvas = blank_canvas(width, height)
  pen = try canvas.get_context("2d")
  paint_ground(pen)
  pen.draw_image(picture, margin, margin)
  write(pen, level.title(), "104px {serif}", "#f3f5fa", 1860)
  write(pen, slab.summary(), "italic 48px {serif}", "#f1cf8b", 1940)
  write(pen, "Seeds in the Flask · {level.series()}", "34px {serif}", "#a9b6cf", 2020)
  canvas
}

fn blank_canvas(across: Int, down: Int) -> HTMLCanvasElement {
  canvas = document.create_element("canvas")
  canvas.width = across
  canvas.height = down
  canvas
}

fn paint_ground(pen: Pen) {
  middle = width / 2
  ground = pen.create_radial_gradient(middle, middle, width / 3, middle, middle, height * 2 / 3)
  ground.add_color_stop(0, "#17254a")
  ground.add_color_stop(1, "#080d1a")
  pen.fill_style = ground
  pen.fill_rect(0, 0, width, height)
}

fn write(pen: Pen, text: Str, font: Str, color: Str, baseline: Int) {
  pen.font = font
  pen.fill_style = color
  pen.text_align = :center
  pen.fill_text(text, width / 2, baseline)
}
