// Which cells a brush covers.
import ./grid { Cell, Grid }
import ./point { Point }

pub table Brush | label: Str         | radius: F64 {
  small         | "One cell"         | 0.5
  medium        | "Three cells wide" | 1.5
  large         | "Seven cells wide" | 3.5
}

// The cells that it covers on a straight line between two points, which may be off the map. A quick
// hand skips many cells between one event and the next, and this leaves no gap there.
pub fn Brush.sweep(self, grid: Grid, from: Point, to: Point) -> List<Bool> {
  (start, end) = (from.centered(), to.centered())
  steps = max((end.x - start.x).abs(), (end.y - start.y).abs()).to_int()
    else panic("a stroke has a finite length")
  var is_covered = List.filled(grid.cell_count(), false)
  for step in 0..=steps {
    middle = start.toward(end, F64(step) / F64(max(steps, 1))).cell(grid) else continue
    @dab(grid, middle, edit is_covered)
  }

  is_covered
}

fn Brush.dab(self, grid: Grid, middle: Cell, edit is_covered: List<Bool>) {
  reach = @radius.floor().to_int_clamped(0, grid.columns)
  for down in -reach..=reach {
    for across in -reach..=reach {
      cell = grid.cell_at(grid.column_of(middle) + across, grid.row_of(middle) + down) else continue
      if F64(across * across + down * down) <= @radius * @radius { is_covered[cell] = true }
    }
  }
}
