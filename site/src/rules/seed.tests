test "each mineral has the corners of its habit" {
  expect Mineral.all.map(mineral => Seed { mineral }.corners().size) == [6, 3, 4, 6, 4]
}

test "a seed's corners turn with it" {
  expect Seed { mineral: :citrine }.corners() == [0, 2, 4]
  expect Seed { mineral: :citrine, facing: 1 }.corners() == [1, 3, 5]
  expect Seed { mineral: :amethyst, facing: 4 }.pace(4) == 6
}

// If going round were quicker than going straight, a crystal would outgrow the shape that's shown.
test "no habit has a dent" {
  seed = Seed { mineral: each(Mineral.all) }
  for direction in 0..6 {
    detour = seed.pace(lattice.turned(direction, -1)) + seed.pace(lattice.turned(direction, 1))
    expect seed.pace(direction) <= detour
  }
}
