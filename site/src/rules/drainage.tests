import ./samples { drainage_of, rough_ground }

test "a hollow fills to the lowest gap in its rim, and spills there" {
  drainage = drainage_of(5, [9, 9, 9, 9, 9] + [9, 2, 1, 5, 3] + [9, 9, 9, 9, 9])
  expect drainage.levels[5..10] == [9, 5, 5, 5, 3]
  expect drainage.grid.cells().filter(cell => drainage.is_pond(cell)) == [6, 7]
  expect drainage.path_from(0) == [0, 6, 7, 8, 9]
  expect drainage.catchment_sizes()[5..10] == [1, 4, 9, 10, 15]
}

// Covers the map in deep water, and lets it run off until no more can.
fn standing_water(drainage: Drainage) -> List<Int> {
  (grid, heights) = (drainage.grid, drainage.heights)
  var levels = grid.cells().map(cell => if grid.is_edge(cell) { heights[cell] } else { 9999 })
  loop {
    lowered = grid.cells().map(cell => {
      lowest = grid.neighbors(cell).map(other => levels[other]).min() else 0
      min(levels[cell], max(heights[cell], lowest))
    })

    if lowered == levels { return levels }
    levels = lowered
  }
}

test "ponds are just where water can't run off" (seed: Int) {
  drainage = rough_ground(seed)
  expect drainage.levels == standing_water(drainage)
}

fn pond_outlet(drainage: Drainage, cell: Cell) -> Cell {
  path = drainage.path_from(cell)
  path[(path.find_where(step => not drainage.is_pond(step)) else 0) - 1]
}

test "all of a pond drains through one outlet" (seed: Int) {
  drainage = rough_ground(seed)
  for cell in drainage.grid.cells().filter(it => drainage.is_pond(it)) {
    for other in drainage.grid.neighbors(cell).filter(it => drainage.is_pond(it)) {
      expect pond_outlet(drainage, other) == pond_outlet(drainage, cell)
    }
  }
}

test "catchments, their sizes and paths agree" (seed: Int) {
  drainage = rough_ground(seed)
  paths = drainage.grid.cells().map(cell => drainage.path_from(cell))
  for outlet, size in drainage.catchment_sizes() {
    expect drainage.catchment(outlet) == paths.map(path => path.has(outlet))
    expect size == paths.count(path => path.has(outlet))
  }
}
