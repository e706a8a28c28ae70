// A position on the map, measured in cells from its top left corner.
import ./grid { Cell, Grid }

pub data Point { x: F64, y: F64 }

pub fn Point.center_of(grid: Grid, cell: Cell) -> Point {
  Point { x: F64(grid.column_of(cell)) + 0.5, y: F64(grid.row_of(cell)) + 0.5 }
}

// The center of its cell, as if the cells went on past the map's edge.
pub fn Point.centered(self) -> Point { Point { x: @x.floor() + 0.5, y: @y.floor() + 0.5 } }

pub fn Point.distance_to(self, other: Point) -> F64 {
  (across, down) = (other.x - @x, other.y - @y)
  (across * across + down * down).sqrt()
}

pub fn Point.toward(self, other: Point, share: F64) -> Point {
  Point { x: @x + (other.x - @x) * share, y: @y + (other.y - @y) * share }
}

// As it's written in an SVG path.
pub fn Point.text(self) -> Text { "{@x.to_fixed(2)} {@y.to_fixed(2)}" }

// Returns none if the point is off the map.
pub fn Point.cell(self, grid: Grid) -> Cell? {
  grid.cell_at(try @x.floor().to_int(), try @y.floor().to_int())
}
