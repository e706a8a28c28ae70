// Finds room for the pins' labels. Each is a square that's centered on a cell.
import ../rules/grid { Cell, Grid }

// A label's width and height, in tenths of a cell.
const label_tenths = 17

pub const label_size = F64(label_tenths) / 10.0

// Returns the cell for each foot's label, which is the nearest one that has room. A foot or a label
// takes the room of at most nine cells, so only a tiny map can run out.
pub fn place_labels(grid: Grid, feet: [Cell]) -> List<Cell> {
  claim result.size == feet.size
  claim every label in result { is_on_map(grid, label) }
  claim every label in result {
    every foot in feet { not overlap(grid, label, foot) }
  }

  claim every later in 0..result.size {
    every earlier in 0..later { not overlap(grid, result[later], result[earlier]) }
  }

  room = room_around(grid, feet)
  var free = copy room, labels = List<Cell>()
  for foot in feet {
    invariant every cell in free { room.has(cell) }
    invariant every cell in free {
      every placed in labels { not overlap(grid, cell, placed) }
    }

    label = free.min_by(cell => remoteness(grid, foot, cell)) else panic("the map has room")
    labels.push(label)
    free = free.filter(cell => are_apart(grid, cell, label))
  }

  labels
}

// Whether squares of a label's size on these two cells would meet.
spec fn overlap(grid: Grid, a: Cell, b: Cell) -> Bool {
  opaque

  -label_tenths <= 10 * (grid.column_of(a) - grid.column_of(b)) <= label_tenths
    and -label_tenths <= 10 * (grid.row_of(a) - grid.row_of(b)) <= label_tenths
}

spec fn is_on_map(grid: Grid, label: Cell) -> Bool {
  (x, y) = (10 * grid.column_of(label) + 5, 10 * grid.row_of(label) + 5)
  label_tenths <= 2 * min(x, 10 * grid.columns - x)
    and label_tenths <= 2 * min(y, 10 * grid.rows - y)
}

fn room_around(grid: Grid, feet: [Cell]) -> List<Cell> {
  claim every cell in result { is_on_map(grid, cell) }
  claim every cell in result {
    every foot in feet { not overlap(grid, cell, foot) }
  }

  grid.cells().filter(cell => {
    not grid.is_edge(cell) and feet.all(foot => are_apart(grid, cell, foot))
  })
}

fn are_apart(grid: Grid, a: Cell, b: Cell) -> Bool {
  claim result == not overlap(grid, a, b)

  (across, down) = offset(grid, a, b)
  across.abs() >= 2 or down.abs() >= 2
}

// Of places that are equally far, one above or below the foot is better than one beside it.
fn remoteness(grid: Grid, foot: Cell, label: Cell) -> (Int, Int) {
  (across, down) = offset(grid, foot, label)
  (across * across + down * down, across.abs())
}

fn offset(grid: Grid, from: Cell, to: Cell) -> (Int, Int) {
  (grid.column_of(to) - grid.column_of(from), grid.row_of(to) - grid.row_of(from))
}
