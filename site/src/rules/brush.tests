const square = Grid { columns: 10, rows: 10 }

fn swept(brush: Brush, from: Cell, to: Cell) -> List<Cell> {
  is_covered = brush.sweep(square, Point.center_of(square, from), Point.center_of(square, to))
  square.cells().filter(cell => is_covered[cell])
}

expect swept(:small, 7, 7) == [7]
expect swept(:small, 33, 0) == [0, 11, 22, 33]
expect swept(:medium, 10, 10) == [0, 1, 10, 11, 20, 21]
expect swept(:large, 55, 55).size == 3 + 5 + 7 + 7 + 7 + 5 + 3
