// A rectangle of square cells, which are numbered row by row from the top left.

pub type Cell = Size

pub data Grid { columns: Size, rows: Size } where columns >= 1 and rows >= 1

pub fn Grid.cell_count(self) -> Size { @columns * @rows }

pub fn Grid.cells(self) -> List<Cell> {
  claim result.size == @columns * @rows and every at, cell in result { cell == at }

  List.filled_by(@cell_count(), cell => cell)
}

pub fn Grid.column_of(self, cell: Cell) -> Int { cell % @columns }

pub fn Grid.row_of(self, cell: Cell) -> Int { cell / @columns }

// Returns none for a place that's off the map.
pub fn Grid.cell_at(self, column: Int, row: Int) -> Cell? {
  if 0 <= column < @columns and 0 <= row < @rows { row * @columns + column } else { none }
}

pub fn Grid.is_edge(self, cell: Cell) -> Bool {
  not (0 < @column_of(cell) < @columns - 1 and 0 < @row_of(cell) < @rows - 1)
}

// The claims about where water leaves the map rely on `is_edge`, so this says what it has to mean.
pub proof fn edge_is_the_outer_ring(grid: Grid, column: Size, row: Size, cell: Cell) {
  require column < grid.columns and row < grid.rows and cell == row * grid.columns + column
  claim grid.is_edge(cell)
    == (column == 0 or row == 0 or column == grid.columns - 1 or row == grid.rows - 1)
}

// Whether two cells share a side or a corner.
pub spec fn Grid.touch(self, a: Cell, b: Cell) -> Bool {
  a != b and -1 <= @column_of(a) - @column_of(b) <= 1 and -1 <= @row_of(a) - @row_of(b) <= 1
}

pub fn Grid.neighbors(self, cell: Cell) -> List<Cell> {
  claim every other in result { other < @columns * @rows and @touch(cell, other) }
  claim every other: Cell {
    if other < @columns * @rows and @touch(cell, other) { result.has(other) }
  }

  (column, row) = (@column_of(cell), @row_of(cell))
  var found = List<Cell>()
  for down in -1..2 {
    for across in -1..2 {
      if @cell_at(column + across, row + down) is some(other) and other != cell {
        found.push(other)
      }
    }
  }

  found
}

expect Grid { columns: 4, rows: 3 }.neighbors(5) == [0, 1, 2, 4, 6, 8, 9, 10]
expect Grid { columns: 4, rows: 3 }.neighbors(3) == [2, 6, 7]
expect Grid { columns: 1, rows: 1 }.neighbors(0).is_empty()
