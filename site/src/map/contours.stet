// Draws lines of equal height, as an SVG path.
import ../rules/grid { Cell, Grid }
import ../rules/point { Point }

pub const contour_meters = 2

const spacing = contour_meters * 1000

pub fn contours(grid: Grid, levels: [Int]) -> Text {
  var path = ""
  for cell in grid.cells() {
    far = grid.cell_at(grid.column_of(cell) + 1, grid.row_of(cell) + 1) else continue
    square: [Cell; 4] = [cell, cell + 1, far, far - 1]
    heights = square.map(corner => levels[corner]).sorted()
    for line in heights[0] / spacing + 1..=heights[3] / spacing {
      for ends in crossings(grid, levels, square, line * spacing).chunks(2) {
        path.add("M{ends[0].text()}L{ends[1].text()}")
      }
    }
  }

  path
}

// Where the ground passes through a height, on the way round a square of four cells' centers.
fn crossings(grid: Grid, levels: [Int], square: [Cell; 4], height: Int) -> List<Point> {
  var points = List<Point>()
  for at, from in square {
    to = square[(at + 1) % 4]
    if (levels[from] < height) == (levels[to] < height) { continue }
    share = F64(height - levels[from]) / F64(levels[to] - levels[from])
    points.push(Point.center_of(grid, from).toward(Point.center_of(grid, to), share))
  }

  points
}

expect contours(Grid { columns: 2, rows: 2 }, [1000, 5000, 1000, 3000])
  == "M0.75 0.50L1.00 1.50M1.25 0.50L1.50 1.00"
