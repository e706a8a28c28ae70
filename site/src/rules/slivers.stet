// Finds the fields that an offer would leave too narrow to farm.
import ./basin { Basin }
import ./grid { Cell, Grid }
import ./land { Cover }

// The fields with a taken cell directly on both sides, from the top left, whoever farms them.
pub fn slivers_between(basin: Basin, covers: [Cover], taken: [Cell]) -> List<Cell> {
  require covers.size == basin.sites.size

  grid = basin.drainage.grid
  grid.cells().filter(cell => {
    covers[cell] == :field
      and not basin.sites[cell].place.is_pond()
      and not taken.has(cell)
      and (is_flanked(grid, taken, cell, 1, 0) or is_flanked(grid, taken, cell, 0, 1))
  })
}

// Whether the cells that are one such step before and after this one are both taken.
fn is_flanked(grid: Grid, taken: [Cell], cell: Cell, across: Int, down: Int) -> Bool {
  (column, row) = (grid.column_of(cell), grid.row_of(cell))
  before = grid.cell_at(column - across, row - down) else return false
  after = grid.cell_at(column + across, row + down) else return false
  taken.has(before) and taken.has(after)
}
