test "the dropper stays over the liquid and never jumps, even between laps" (number: u32) {
  var rng = random.new(number)
  route = Route.wandering(edit rng, 24.0)
  for tick in 0..=route.lap() {
    expect lattice.is_inside(route.cell_at(tick))
    expect route.point_at(tick).distance_to(route.point_at(tick + 1)) < 1.0
  }
}

test "the dropper averages the speed that was asked for" (number: u32) {
  var rng = random.new(number)
  route = Route.wandering(edit rng, 20.0)
  expect (length_of(route.points) / (F64(route.lap()) / 60.0)).is_near(20.0, 0.1)
}
