// Finds room for the pins' labels.
import ../rules/grid { Grid }
import ../rules/point { Point }

pub const label_size = 1.7

// Where a label may go, from its foot. The earliest that has room wins.
const offsets = [
  (0.0, -2.0), (0.0, 2.0), (2.0, 0.0), (-2.0, 0.0), (-1.6, 1.6), (1.6, 1.6), (-1.6, -1.6),
  (1.6, -1.6),
]

// Returns where each foot's label goes. It keeps off the feet and the other labels if it can.
pub fn place_labels(grid: Grid, feet: [Point]) -> List<Point> {
  var taken = copy feet
  for foot in feet {
    choices =
      offsets.map(((x, y)) => Point { x: foot.x + x, y: foot.y + y }).filter(it => fits(grid, it))
    roomiest = choices.min_by(choice => taken.count(other => overlaps(choice, other)))
    taken.push(roomiest else foot)
  }

  taken[feet.size..]
}

fn fits(grid: Grid, label: Point) -> Bool {
  1.0 <= label.x <= F64(grid.columns) - 1.0 and 1.0 <= label.y <= F64(grid.rows) - 1.0
}

fn overlaps(a: Point, b: Point) -> Bool {
  (a.x - b.x).abs() < label_size and (a.y - b.y).abs() < label_size
}

test "labels keep off each other, and on the map" {
  feet = [Point { x: 5.0, y: 5.0 }, Point { x: 5.0, y: 5.0 }, Point { x: 9.5, y: 0.5 }]
  expect place_labels(Grid { columns: 10, rows: 10 }, feet).map(label => label.text())
    == ["5.00 3.00", "5.00 7.00", "7.90 2.10"]
}
