test "a neighbor is one cell away in its direction, and leads back" {
  for cell in 0..cell_count {
    if not is_inside(cell) { continue }
    for direction in 0..6 {
      expected = center(cell) + headings[direction]
      if neighbor(cell, direction) is some(next) {
        expect center(next).distance_to(expected) < 0.000001
        expect neighbor(next, turned(direction, 3)) == cell
      } else {
        expect expected.length() > F64(radius)
      }
    }
  }
}

test "the flask is the cells within its radius" {
  for cell in 0..cell_count {
    expect is_inside(cell) == (center(cell).length() < F64(radius) + 0.000001)
  }
}

test "a point belongs to the nearest cell" (x: i8, y: i8) {
  point = Point { x: F64(x) * 0.31, y: F64(y) * 0.31 }
  cell = cell_at(point)
  for step in headings {
    expect center(cell).distance_to(point) <= (center(cell) + step).distance_to(point) + 0.000001
  }
}
