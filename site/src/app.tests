import test_tabs { open_tab, role }
import ./rules/lattice
import ./rules/level { Level }

test "a ruby is painted red where it landed" with test_tabs {
  puzzle = Level.lesson(9).puzzle()
  origin = lattice.center(puzzle.setup.route.cell_at(puzzle.solution[4]))
  color =
    open_tab("/").color_at(role(:img, "Slab 9"), 380.0 + origin.x * 5.76, 395.0 + origin.y * 5.76)
  expect color.r > color.g + 50 and color.r > color.b + 50
}
