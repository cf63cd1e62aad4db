import ../rules/seed { Mineral, Seed }

// The painter can only fill a crystal's cells if its faces reach them.
test "a crystal's facets cover the whole dish, wherever its seed lands" {
  seed = Seed { mineral: each(Mineral.all), facing: each(0..6) }
  for origin in 0..lattice.cell_count {
    if not lattice.is_inside(origin) { continue }
    corners = shape(seed, lattice.center(origin), lifetime(Crystal { seed, origin, born: 0 }))
    for i, corner in corners {
      next = corners[(i + 1) % corners.size]
      from_middle = (corner.x * next.y - corner.y * next.x) / corner.distance_to(next)
      expect from_middle > dish.radius
    }
  }
}
