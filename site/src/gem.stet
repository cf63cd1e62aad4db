// A seed as a small icon, pointing the way that it will land.
import ./paint/tools { hsl, shape }
import ./rules/point { Point }
import ./rules/seed { Seed }

pub view Gem(seed: Seed, ...svg) {
  corners = shape(seed, Point {}, 60.0)

  // A kite's seed is near one end, so the icon is centered on its corners instead.
  middle = Point { x: corners.sum(corner => corner.x), y: corners.sum(corner => corner.y) }
    / F64(corners.size)
  reach = (corners.map(corner => corner.distance_to(middle)).max() else 0.0) * 0.6 + 3.8

  <svg
    viewBox="{middle.x - reach} {middle.y - reach} {2.0 * reach} {2.0 * reach}"
    aria-hidden="true"
    ...
  >
    for i, corner in corners key i {
      next = corners[(i + 1) % corners.size]
      (hue, saturation, lightness) =
        hsl(seed.mineral, 54.0 - (corner.x + next.x) - 1.3 * (corner.y + next.y))
      <polygon
        points="0,0 {corner.x},{corner.y} {next.x},{next.y}"
        fill="hsl({hue} {saturation}% {lightness}%)"
      />
    }
  </svg>
}
