// Reads a drawn outline back, for the tests that check what the map shows.
import ../rules/grid { Cell, Grid }

// The cells inside a path that `outline` made. Each upright side of it flips the cells to its
// right.
pub fn cells_inside(grid: Grid, path: Str) -> List<Cell> {
  var is_inside = List.filled(grid.cell_count(), false)
  for ring in path.split('Z') {
    corners = ring.split('Q').list()[1..].map(corner_of)
    for at, (x, from) in corners {
      (_, to) = corners[(at + 1) % corners.size]
      for row in min(from, to)..max(from, to) {
        for cell in row * grid.columns + x..(row + 1) * grid.columns {
          is_inside[cell] = not is_inside[cell]
        }
      }
    }
  }

  grid.cells().filter(cell => is_inside[cell])
}

fn corner_of(curve: Str) -> (Int, Int) {
  numbers = curve.split(' ').list()[..2].map(word => word.to_int() else panic("a corner is whole"))
  (numbers[0], numbers[1])
}
