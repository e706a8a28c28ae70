import ./shapes { cells_inside }

test "an outline has just its cells inside it" (is_inside: [Bool; 30]) {
  grid = Grid { columns: 6, rows: 5 }
  expect cells_inside(grid, outline(grid, is_inside)) == grid.cells().filter(it => is_inside[it])
}
