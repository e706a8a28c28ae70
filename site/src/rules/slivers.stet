// Finds the fields that an offer would leave too narrow to farm.
import ./basin { Basin }
import ./grid { Cell, Grid }
import ./land { Cover }

// The fields with a taken cell directly on both sides, from the top left, whoever farms them.
pub fn slivers_between(basin: Basin, covers: [Cover], taken: [Cell]) -> List<Cell> {
  require covers.size == basin.sites.size
  claim every cell: Cell { result.has(cell) == is_sliver(basin, covers, taken, cell) }
  claim every at in 1..result.size { result[at - 1] < result[at] }

  grid = basin.drainage.grid
  grid.cells().filter(cell => {
    (column, row) = (grid.column_of(cell), grid.row_of(cell))
    covers[cell] == :field
      and not basin.sites[cell].place.is_pond()
      and not taken.has(cell)
      and ((has_place(grid, taken, column - 1, row) and has_place(grid, taken, column + 1, row))
        or (has_place(grid, taken, column, row - 1) and has_place(grid, taken, column, row + 1)))
  })
}

// A field that isn't taken, between two that are: in its row, or in its column.
pub spec fn is_sliver(basin: Basin, covers: [Cover], taken: [Cell], cell: Cell) -> Bool {
  grid = basin.drainage.grid
  (column, row) = (grid.column_of(cell), grid.row_of(cell))
  cell < basin.sites.size
    and covers.get(cell) == Cover.field
    and not basin.sites[cell].place.is_pond()
    and not taken.has(cell)
    and ((is_taken(grid, taken, column - 1, row) and is_taken(grid, taken, column + 1, row))
      or (is_taken(grid, taken, column, row - 1) and is_taken(grid, taken, column, row + 1)))
}

spec fn is_taken(grid: Grid, taken: [Cell], column: Int, row: Int) -> Bool {
  opaque

  row < grid.rows
    and any cell in taken { grid.column_of(cell) == column and grid.row_of(cell) == row }
}

fn has_place(grid: Grid, cells: [Cell], column: Int, row: Int) -> Bool {
  claim result == is_taken(grid, cells, column, row)

  cell = grid.cell_at(column, row) else return false
  cells.has(cell)
}
