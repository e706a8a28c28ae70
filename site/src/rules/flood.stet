// Finds the hollows in some ground, by letting a sea rise over it from the edges of the map. The
// sea gets into a hollow only once it's over the rim, so the level at which it reaches a cell is
// the level at which water stands there. Rain then leaves by the way that the sea came in.
import ./grid { Cell, Grid }

// Heights are in millimeters.
pub data Terrain { grid: Grid, heights: List<Int> } where heights.size == grid.columns * grid.rows

// `cells` has every cell just once, and `ranks` has each cell's place in that list.
pub type Order { pub readonly cells: List<Cell>, pub readonly ranks: List<Size> }
  claim @cells.size == @ranks.size
  claim every rank, cell in @cells { cell < @ranks.size and @ranks[cell] == rank }
  claim every cell, rank in @ranks { rank < @cells.size and @cells[rank] == cell }

// A cell's level is the height of its surface, which is its ground or the brim of its pond.
pub data Flood { order: Order, levels: List<Int> }

// A cell that the sea will reach once it has risen to `level`.
data Shore { cell: Cell, level: Int, is_from_pond: Bool = false, turn: Size = 0 }

// The sea fills all of a pond before it tries another way in, so each pond has just one outlet.
fn comes_first(a: Shore, b: Shore) -> Bool {
  (a.level, not a.is_from_pond, a.turn) < (b.level, not b.is_from_pond, b.turn)
}

spec fn is_waiting(shores: Heap<Shore>, cell: Int) -> Bool {
  any shore in shores.items() { shore.cell == cell }
}

spec fn is_in_order(shores: Heap<Shore>, heights: [Int], sea: Int) -> Bool {
  is_heap(shores.items(), comes_first) and every shore in shores.items() {
    shore.cell < heights.size
      and heights[shore.cell] <= shore.level <= max(sea, heights[shore.cell])
  }
}

pub fn Flood.over(terrain: Terrain) -> Flood {
  spec count = terrain.heights.size
  spec rank = result.order.ranks
  claim rank.size == count and result.levels.size == count
  claim every cell in 0..count { result.levels[cell] >= terrain.heights[cell] }

  // The sea never falls.
  claim every a in 0..count {
    every b in 0..count {
      if rank[a] < rank[b] { result.levels[a] <= result.levels[b] }
    }
  }

  // It comes to each cell from off the map, or from a neighbor.
  claim every cell in 0..count {
    terrain.grid.is_edge(cell)
      or any other in 0..count { terrain.grid.touch(cell, other) and rank[other] < rank[cell] }
  }

  // Water stands on a cell only if it can't run off the map, or to a neighbor.
  claim every cell in 0..count {
    if terrain.grid.is_edge(cell) { result.levels[cell] == terrain.heights[cell] }
  }

  claim every cell in 0..count {
    every other in 0..count {
      if terrain.grid.touch(cell, other) {
        result.levels[cell] <= max(terrain.heights[cell], result.levels[other])
      }
    }
  }

  (grid, heights) = (terrain.grid, terrain.heights)
  var cells = List<Cell>(), ranks = List.filled(heights.size, Size(0)), levels = copy heights
  var is_reached = List.filled(heights.size, false)
  var shores = Heap<Shore>(), sea = Int.min_value()
  add_shores(edit shores, grid.cells().filter(cell => grid.is_edge(cell)), heights, sea)
  while shores.pop(comes_first) is some(shore) {
    invariant cells.size == is_reached.count(it => it)
    invariant every at, c in cells { c < count and is_reached[c] and ranks[c] == at }
    invariant every c in 0..count {
      if is_reached[c] {
        ranks[c] < cells.size and cells[ranks[c]] == c and levels[c] <= sea
      }
    }

    invariant every b in 0..cells.size {
      every a in 0..b { levels[cells[a]] <= levels[cells[b]] }
    }

    invariant every c in 0..count {
      if is_reached[c] and not grid.is_edge(c) {
        any d in 0..count { grid.touch(c, d) and is_reached[d] and ranks[d] < ranks[c] }
      }
    }

    // The shores that are waiting include every dry cell that the sea can get to.
    invariant every s in shores.items() { is_exposed(grid, is_reached, s.cell) }
    invariant every c in 0..count {
      if is_exposed(grid, is_reached, c) { is_reached[c] or is_waiting(shores, c) }
    }

    // It takes the lowest shore first, so it never rises past a dry cell that it could get to.
    invariant is_in_order(shores, heights, sea)
    invariant every c in 0..count {
      if grid.is_edge(c) {
        (if is_reached[c] { levels[c] } else { sea }) <= heights[c]
      }
    }

    invariant every c in 0..count {
      every d in 0..count {
        if is_reached[d] and grid.touch(c, d) {
          (if is_reached[c] { levels[c] } else { sea }) <= max(heights[c], levels[d])
        }
      }
    }

    cell = shore.cell
    if is_reached[cell] { continue }
    sea = max(sea, heights[cell])
    is_reached[cell] = true
    levels[cell] = sea
    ranks[cell] = cells.size
    cells.push(cell)
    dry = grid.neighbors(cell).filter(other => not is_reached[other])
    add_shores(edit shores, dry, heights, sea, is_from_pond: sea > heights[cell], turn: cells.size)
  }

  proof reaches_everywhere(grid, is_reached)
  Flood { order: Order { cells, ranks }, levels }
}

// Whether the sea can get to a cell, from off the map or from a neighbor.
spec fn is_exposed(grid: Grid, is_reached: [Bool], cell: Cell) -> Bool {
  grid.is_edge(cell)
    or any other in 0..is_reached.size { grid.touch(cell, other) and is_reached[other] }
}

// Once the sea has reached all that it can get to, it covers the map.
proof fn reaches_everywhere(grid: Grid, is_reached: [Bool]) {
  require is_reached.size <= 1 << 56
  require every cell in 0..is_reached.size {
    if is_exposed(grid, is_reached, cell) { is_reached[cell] }
  }

  claim every cell in 0..is_reached.size { is_reached[cell] }

  // Each row begins at an edge, and each of its other cells touches the one before.
  prove every cell in 1..is_reached.size { grid.is_edge(cell) or grid.touch(cell, cell - 1) }
}

fn add_shores(
  edit shores: Heap<Shore>,
  cells: [Cell],
  heights: [Int],
  sea: Int,
  is_from_pond: Bool = false,
  turn: Size = 0,
) {
  proved require is_in_order(shores, heights, sea)
  claim is_in_order(shores, heights, sea)
  claim every cell in cells { is_waiting(shores, cell) }
  claim every shore in (old shores).items() { is_waiting(shores, shore.cell) }
  claim every shore in shores.items() {
    cells.has(shore.cell) or is_waiting(old shores, shore.cell)
  }

  for cell in cells {
    shores.push(Shore { cell, level: max(sea, heights[cell]), is_from_pond, turn }, comes_first)
  }
}
