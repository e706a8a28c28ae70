// Draws round a set of cells, as an SVG path whose corners are rounded.
import ../rules/grid { Grid }

// One side of a cell, which is walked from the corner at `x` and `y` with the cell on the right.
data Side { x: Int, y: Int, heading: Int }

// East, south, west and north, so that adding one to a heading turns right.
const steps = [(1, 0), (0, 1), (-1, 0), (0, -1)]

// For each heading, the corner of a cell where that side starts.
const corners = [(0, 0), (1, 0), (1, 1), (0, 1)]

pub fn outline(grid: Grid, is_inside: [Bool]) -> Text {
  var path = "", is_walked = List.filled(4 * is_inside.size, false)
  for cell in 0..is_inside.size {
    if not is_inside[cell] { continue }
    for heading, (across, down) in corners {
      side = Side { x: grid.column_of(cell) + across, y: grid.row_of(cell) + down, heading }
      if not is_walked[4 * cell + heading] and not side.reversed().has_cell(grid, is_inside) {
        path.add(walk_round(grid, is_inside, side, edit is_walked))
      }
    }
  }

  path
}

fn walk_round(grid: Grid, is_inside: [Bool], first: Side, edit is_walked: List<Bool>) -> Text {
  var path = "M{first.middle()}", side = first
  loop {
    cell = side.cell(grid) else panic("an outline stays on the map")
    is_walked[4 * cell + side.heading] = true
    next = side.following(grid, is_inside)
    if next.heading != side.heading {
      path.add("L{side.middle()}Q{next.x} {next.y} {next.middle()}")
    }

    if next == first { return "{path}Z" }
    side = next
  }
}

// Trying the left turn first joins cells that touch at a corner, as the water does.
fn Side.following(self, grid: Grid, is_inside: [Bool]) -> Side {
  for turn in [3, 0] {
    if @turned(turn).has_cell(grid, is_inside) { return @turned(turn) }
  }

  @turned(1)
}

// The side that starts where this one ends, after some quarter turns to the right.
fn Side.turned(self, turns: Int) -> Side {
  (across, down) = steps[@heading]
  Side { x: @x + across, y: @y + down, heading: (@heading + turns) % 4 }
}

fn Side.reversed(self) -> Side { @turned(2) }

fn Side.cell(self, grid: Grid) -> Size? {
  (across, down) = corners[@heading]
  grid.cell_at(@x - across, @y - down)
}

fn Side.has_cell(self, grid: Grid, is_inside: [Bool]) -> Bool {
  @cell(grid) is some(cell) and is_inside[cell]
}

fn Side.middle(self) -> Text {
  (across, down) = steps[@heading]
  "{F64(2 * @x + across) / 2.0} {F64(2 * @y + down) / 2.0}"
}
