// A crystal is painted as if it had the flask to itself, and clipped to the cells that it really
// has.
import browser
import random
import ../rules/flask { Crystal, Flask }
import ../rules/lattice
import ../rules/outline { Outline, outlines }
import ../rules/point { Point }
import ./dish
import ./tools { Pen, add_polygon, circle, fill, glow, ink, polygon, shape, stroke, tint, white }

// The light comes from the upper left.
const toward_light = Point { x: -0.6, y: -0.8 }

// Crystals are painted a little way under the glass.
const painted_radius = dish.radius + 0.5

// `time` is on the flask's clock.
pub fn paint_crystals(pen: Pen, flask: Flask, time: F64) {
  pen.save()
  pen.clip(circle(Point {}, painted_radius), :nonzero)
  edges = outlines(flask, time).map(path_of)
  for i, crystal in flask.crystals {
    if not flask.is_solid() { paint_halo(pen, crystal, edges[i]) }
  }

  for i, crystal in flask.crystals { paint_crystal(pen, crystal, edges[i], time) }
  pen.restore()
}

fn path_of(outline: Outline) -> Path2D {
  path = Path2D()
  for points in outline.loops { add_polygon(path, points) }
  path
}

// Crystals are painted over this, so it only shows along a front that's still growing.
fn paint_halo(pen: Pen, crystal: Crystal, edge: Path2D) {
  for width in [4.4, 3.2, 2.1, 1.1] {
    stroke(pen, edge, tint(crystal.seed.mineral, 65.0, 0.06), width)
  }
}

fn paint_crystal(pen: Pen, crystal: Crystal, edge: Path2D, time: F64) {
  origin = lattice.center(crystal.origin)
  pen.save()
  pen.clip(edge, :nonzero)
  paint_facets(pen, crystal)
  paint_bands(pen, crystal, time - F64(crystal.born))
  glow(pen, origin, 13.0, white(0.4), white(0.0))
  paint_ridges(pen, crystal)
  fill(pen, polygon(shape(crystal.seed, origin, 9.0)), white(0.8))
  stroke(pen, edge, tint(crystal.seed.mineral, 85.0, 0.18), 2.2)
  stroke(pen, edge, tint(crystal.seed.mineral, 88.0, 0.75), 0.85)
  stroke(pen, edge, ink(0.85), 0.36)
  pen.restore()
}

// The ticks until the last of a crystal's faces would have crossed the dish.
fn lifetime(crystal: Crystal) -> F64 {
  origin = lattice.center(crystal.origin)
  velocities = shape(crystal.seed, Point {}, 1.0)
  var longest = 0.0
  for i, velocity in velocities {
    outward = normal(velocity, velocities[(i + 1) % velocities.size])
    longest = max(longest, (painted_radius - origin.dot(outward)) / velocity.dot(outward))
  }

  longest
}

// The way that the face between a corner and the next is turned.
fn normal(corner: Point, next: Point) -> Point {
  Point { x: next.y - corner.y, y: corner.x - next.x } / corner.distance_to(next)
}

// Each face is a wedge from the seed, and is lighter the more it's turned toward the light.
fn paint_facets(pen: Pen, crystal: Crystal) {
  origin = lattice.center(crystal.origin)
  mineral = crystal.seed.mineral
  corners = shape(crystal.seed, origin, lifetime(crystal))
  for i, corner in corners {
    next = corners[(i + 1) % corners.size]
    outward = normal(corner, next)
    lightness = 47.0 + 13.0 * outward.dot(toward_light)
    far = origin + outward * 60.0
    shading = pen.create_linear_gradient(origin.x, origin.y, far.x, far.y)
    shading.add_color_stop(0, tint(mineral, lightness + 14.0))
    shading.add_color_stop(0.35, tint(mineral, lightness))
    shading.add_color_stop(1, tint(mineral, lightness - 13.0))
    pen.fill_style = shading
    pen.fill(polygon([origin, corner, next]), :nonzero)
  }
}

// Growth bands, like a tree's rings. Their widths come from where the seed landed, so no two
// crystals are alike, and each is the same every time it's painted.
fn paint_bands(pen: Pen, crystal: Crystal, age: F64) {
  origin = lattice.center(crystal.origin)
  (light, dark, lines) = (Path2D(), Path2D(), Path2D())
  end = min(age, lifetime(crystal))
  var rng = random.new(crystal.origin), ticks = 20.0
  while ticks < end {
    width = 6.0 + 46.0 * rng.float() * rng.float()
    inner = shape(crystal.seed, origin, ticks)
    band = if rng.chance(0.5) { light } else { dark }
    add_polygon(band, shape(crystal.seed, origin, ticks + width))
    add_polygon(band, inner.reversed())
    add_polygon(lines, inner)
    ticks += width + 8.0 + 26.0 * rng.float()
  }

  fill(pen, light, tint(crystal.seed.mineral, 85.0, 0.16))
  fill(pen, dark, tint(crystal.seed.mineral, 15.0, 0.14))
  stroke(pen, lines, white(0.2), 0.1)
}

// The lines that the corners leave behind them.
fn paint_ridges(pen: Pen, crystal: Crystal) {
  origin = lattice.center(crystal.origin)
  ridges = Path2D()
  for corner in shape(crystal.seed, origin, lifetime(crystal)) {
    ridges.move_to(origin.x, origin.y)
    ridges.line_to(corner.x, corner.y)
  }

  stroke(pen, ridges, white(0.4), 0.16)
}
