// Which way water goes from each cell. This depends only on the shape of the ground.
import ./flood { Flood, Order, Terrain }
import ./grid { Cell, Grid }

pub type Drainage {
  pub readonly grid: Grid,
  pub readonly heights: List<Int>,
  // The height of each cell's surface, which is its ground or the brim of its pond.
  pub readonly levels: List<Int>,
  // The cell that each one drains to, or none where water leaves the map.
  pub readonly next: List<Cell?>,
  // The cells from the lowest to the highest.
  pub readonly order: Order,
}
  claim @heights.size == @grid.columns * @grid.rows
  claim @levels.size == @heights.size and @next.size == @heights.size
  claim @order.ranks.size == @heights.size
  claim every cell, level in @levels { level >= @heights[cell] }
  // Water goes to a neighbor, and never uphill.
  claim every cell, below in @next {
    if below is some(to) {
      to < @next.size and @grid.touch(cell, to) and @levels[to] <= @levels[cell]
    }
  }
  // Each step is to an earlier cell in the order, so no path comes back to where it has been.
  claim every cell, below in @next {
    if below is some(to) { @order.ranks[to] < @order.ranks[cell] }
  }
  // No neighbor is lower than where the water goes, or than a cell where it leaves the map.
  claim every cell, below in @next {
    every other in 0..@next.size {
      if @grid.touch(cell, other) { @levels[below else cell] <= @levels[other] }
    }
  }
  // Water leaves only at the edge of the map.
  claim every cell, below in @next { below is not none or @grid.is_edge(cell) }
  // Water stands only where it can't run off. A pond is away from the edge, and has no lower
  // neighbor.
  claim every cell, below in @next {
    if @levels[cell] > @heights[cell] {
      not @grid.is_edge(cell) and below is some(to) and @levels[to] == @levels[cell]
    }
  }

pub fn Drainage.of(terrain: Terrain) -> Drainage {
  claim result.grid == terrain.grid and result.heights == terrain.heights

  flood = Flood.over(terrain)
  next = List.filled_by(terrain.heights.size, cell => lowest_neighbor(terrain, flood, cell))
  Drainage {
    grid: terrain.grid,
    heights: terrain.heights,
    levels: flood.levels,
    next,
    order: flood.order,
  }
}

// Of the neighbors that are level with each other, only those that the flood reached before this
// cell are known to lead off the map. The deepest of them wins, which keeps water in its pond.
fn lowest_neighbor(terrain: Terrain, flood: Flood, cell: Cell) -> Cell? {
  ranks = flood.order.ranks
  earlier = terrain.grid.neighbors(cell).filter(other => ranks[other] < ranks[cell])
  earlier.min_by(other => (flood.levels[other], terrain.heights[other]))
}

pub fn Drainage.depth(self, cell: Cell) -> Int { @levels[cell] - @heights[cell] }

pub fn Drainage.is_pond(self, cell: Cell) -> Bool { @levels[cell] > @heights[cell] }

// Whether water from one cell comes to another. A cell counts as reaching itself.
pub spec fn Drainage.reaches(self, from: Cell, to: Cell) -> Bool {
  require from < @next.size
  decreases @order.ranks[from]

  from == to or (@next[from] is some(below) and @reaches(below, to))
}

// However far water goes, it's no higher than where it began, and it's never there again.
pub proof fn never_uphill_or_in_a_circle(drainage: Drainage, from: Cell, to: Cell) {
  require from < drainage.next.size and to < drainage.next.size
  require drainage.next[from] is some(below) and drainage.reaches(below, to)
  claim to != from and drainage.levels[to] <= drainage.levels[from]
  claim drainage.order.ranks[to] < drainage.order.ranks[from]
  decreases drainage.order.ranks[from]

  if drainage.next[from] is some(below) and below != to {
    never_uphill_or_in_a_circle(drainage, below, to)
  }
}

// A pond is no higher than the lowest gap in its rim: any walk from a cell to the map's edge has to
// cross ground that's as high as that cell's surface.
pub proof fn no_lower_way_out(drainage: Drainage, walk: [Cell]) {
  require walk.size >= 1 and every cell in walk { cell < drainage.next.size }
  require every at in 1..walk.size { drainage.grid.touch(walk[at - 1], walk[at]) }
  require drainage.grid.is_edge(walk[walk.size - 1])
  claim any cell in walk { drainage.heights[cell] >= drainage.levels[walk[0]] }

  if walk.size > 1 { no_lower_way_out(drainage, walk[1..]) }
}

// Marks the land that feeds a cell, including the cell itself.
pub fn Drainage.catchment(self, outlet: Cell) -> List<Bool> {
  claim result.size == @next.size
  claim every cell, is_inside in result { is_inside == @reaches(cell, outlet) }

  var is_inside = List.filled(@next.size, false)
  for rank, cell in @order.cells {
    invariant every done in 0..@next.size {
      if @order.ranks[done] < rank { is_inside[done] == @reaches(done, outlet) }
    }

    is_inside[cell] = cell == outlet or (@next[cell] is some(below) and is_inside[below])
  }

  is_inside
}

// The cell from which water leaves the pond that it's in. A cell of land is its own outlet.
pub spec fn Drainage.outlet_of(self, cell: Cell) -> Cell {
  require cell < @next.size
  claim result < @next.size and @reaches(cell, result) and @is_pond(result) == @is_pond(cell)
  claim not (@is_pond(result) and @next[result] is some(below) and @is_pond(below))
  claim @order.ranks[result] <= @order.ranks[cell]
  decreases @order.ranks[cell]

  if @is_pond(cell) and @next[cell] is some(below) and @is_pond(below) {
    @outlet_of(below)
  } else {
    cell
  }
}

pub fn Drainage.outlets(self) -> List<Cell> {
  claim result.size == @next.size and every cell, outlet in result { outlet == @outlet_of(cell) }

  var outlets = @grid.cells()
  for rank, cell in @order.cells {
    invariant every c, outlet in outlets {
      outlet == if @order.ranks[c] < rank { @outlet_of(c) } else { c }
    }

    if @is_pond(cell) and @next[cell] is some(below) and @is_pond(below) {
      outlets[cell] = outlets[below]
    }
  }

  outlets
}

// The cells that water passes through from `start` to the edge of the map.
pub fn Drainage.path_from(self, start: Cell) -> List<Cell> {
  claim result.first() == start
  claim every at, step in result { @next[step] == result.get(at + 1) }

  var path: List<Cell> = [start], cell = start
  while @next[cell] is some(below) {
    invariant path.last() == cell
    invariant every at in 1..path.size {
      path[at - 1] < @next.size and @next[path[at - 1]] == path[at]
    }

    path.push(below)
    cell = below
  }

  path
}

// How many cells are in each cell's catchment.
pub fn Drainage.catchment_sizes(self) -> List<Int> {
  var sizes = List.filled(@next.size, 1)
  for cell in reverse @order.cells {
    if @next[cell] is some(below) { sizes[below] += sizes[cell] }
  }

  sizes
}

// The neighbors that drain straight into a cell.
pub fn Drainage.feeders(self, cell: Cell) -> List<Cell> {
  @grid.neighbors(cell).filter(other => @next[other] == cell)
}
