// Saved pictures and copied links. A picture is read back from the PNG that the page offers.
import test_tabs { BrowserTab, TestColor, css }
import ./helpers {
  download_picture, mineral_of, open_page, open_with_slabs, plain_spots, press_at, store_slabs,
  wait_until_solid,
}
import ./paint/tools { half_width }
import ./png { Picture, read_png }
import ./rules/flask { Flask }
import ./rules/lattice
import ./rules/level { Level }
import ./rules/pins { old_cabinet, old_collection }
import ./rules/point { Point }
import ./rules/puzzle { Fleck }
import ./rules/round { play }
import ./rules/slab { Slab }

with test_tabs

fn saved_picture(tab: BrowserTab) -> Picture { read_png(download_picture(tab).body) }

// The flask's square is 1680 pixels wide, and 60 in from the top and the left.
fn color_in(picture: Picture, point: Point) -> TestColor {
  pixel = (point + Point { x: half_width, y: half_width }) * (840.0 / half_width)
  picture.color_at(60 + pixel.x.to_int_clamped(0, 1680), 60 + pixel.y.to_int_clamped(0, 1680))
}

fn is_light(color: TestColor, level: Int) -> Bool { min(color.r, min(color.g, color.b)) > level }

// Expects each crystal's color well inside it, and a white star on just the flecks that were
// caught.
fn expect_slab(picture: Picture, slab: Flask, flecks: [Fleck]) {
  spots = plain_spots(slab, flecks, 7)
  expect spots.size > 1000
  for (spot, mineral) in spots { expect mineral_of(color_in(picture, spot)) == mineral }
  for fleck in flecks {
    is_star = is_light(color_in(picture, lattice.center(fleck.cell)), 225)
    expect is_star == (slab.mineral_at(fleck.cell) == fleck.mineral)
  }
}

// The pixels that are inked in each of the caption's lines: the title, the score and the series.
fn caption(picture: Picture) -> List<List<(Int, Int)>> {
  [(1760, 1890), (1895, 1965), (1980, 2040)].map(((top, bottom)) => {
    var inked = List<(Int, Int)>()
    for y in top..bottom {
      for x in 0..picture.width {
        if is_light(picture.color_at(x, y), 100) { inked.push((x, y)) }
      }
    }

    inked
  })
}

test "a saved picture shows the slab that was just played, and not the better one that's kept" {
  set_time_limit(180s)
  puzzle = Level.lesson(3).puzzle()
  tab = open_with_slabs("/?flask=3", [:lesson(3)])
  press_at(tab, [290, 371, 510])
  wait_until_solid()
  played = saved_picture(tab)
  slab = play(puzzle.setup, [290, 371, 510]).flask
  expect puzzle.flecks.count(fleck => fleck.fate_in(slab) == :lost) == 2
  expect_slab(played, slab, puzzle.flecks)
}

test "a picture from the cabinet shows that slab, and not the flask that's being played" {
  set_time_limit(180s)
  tab = open_page("/?flask=2")
  tab.store(:local, "cabinet", old_cabinet)
  tab.click("Look at Rose Window")
  picture = saved_picture(tab)
  kept = old_collection().slabs["12"]
  expect_slab(picture, kept.regrown(), kept.flecks)
}

fn caption_of(slug: Str, slab: Slab) -> List<List<(Int, Int)>> {
  tab = open_page("/?flask=2")
  store_slabs(tab, [(Level.from_slug(slug) else panic("it's a level"), slab)])
  tab.click(css(".look"))
  lines = caption(saved_picture(tab))
  tab.close()
  lines
}

// The words can't be read back, so this changes one thing at a time and sees which lines change.
test "a picture's caption has the flask's title, the slab's score and the series, each centered" {
  set_time_limit(180s)
  slabs = old_collection().slabs
  first = caption_of("wild-6", slabs["wild-6"])
  for line in first {
    (left, right) = (line.map(dot => dot.0).min() else 0, line.map(dot => dot.0).max() else 0)
    expect left > 60 and right - left > 150 and (left + right - 1800).abs() < 30
  }

  for (slug, saved, changed) in [
    ("wild-7", "wild-6", [true, false, false]),
    ("wild-6", "12", [false, true, false]),
    ("2027-01-09", "wild-6", [true, false, true]),
  ] {
    other = caption_of(slug, slabs[saved])
    expect [0, 1, 2].map(line => other[line] != first[line]) == changed
  }
}

test "the slab that was just finished can be saved as a picture" {
  set_time_limit(120s)
  tab = open_page("/?flask=2")
  press_at(tab, [0, 60])
  wait_until_solid()
  picture = download_picture(tab)
  expect picture.name == "seeds-in-the-flask-2.png" and picture.body[1..4] == "PNG".bytes
  expect picture.body.be32(16) == 1800 and picture.body.be32(20) == 2100
}

test "a copied link opens the slab's flask, and not the one being played" {
  tab = open_with_slabs("/?flask=1", [:wild(42)])
  tab.click("Look at No. 42")
  tab.click("Copy link")
  link = tab.copied() else ""
  expect link.starts_with("http") and link.ends_with("/?flask=wild-42")
}
