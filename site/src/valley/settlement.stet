// Makes up how a valley's land is used before anyone paints it.
import random
import extra/perlin { CellularNoise }
import ../rules/basin { Basin }
import ../rules/land { Cover }
import ../rules/point { Point }

// Divides the land into farms and woods. All the cells of a parcel get the same number below 1000.
pub fn make_parcels(basin: Basin, seed: Int) -> List<Int> {
  grid = basin.drainage.grid
  noise = CellularNoise { grid_spacing: 7.0, seed: random.new(seed).next() }
  grid.cells().map(cell => {
    center = Point.center_of(grid, cell)
    Int(noise.sample(center.x, center.y).id % 1000)
  })
}

// Mostly fields, with some woods, a village on a road, and one last marsh.
pub fn make_covers(basin: Basin, parcels: [Int], seed: Int) -> List<Cover> {
  grid = basin.drainage.grid
  var rng = random.stream(seed, 1)
  village = Point {
    x: F64(rng.between(grid.columns / 3, grid.columns * 2 / 3)) + 0.5,
    y: F64(grid.rows * (if rng.chance(0.5) { 3 } else { 7 }) / 10) + 0.5,
  }

  source = basin.drainage.order.cells.last_where(cell => basin.sites[cell].place == :streamside)
  marsh = Point.center_of(grid, source else panic("a valley has a stream"))

  // The ridge above the river's mouth is too steep to farm.
  ridge = parcels[grid.rows / 3 * grid.columns - 2]
  grid.cells().map(cell => {
    at = Point.center_of(grid, cell)
    if is_paved(at, village) {
      Cover.pavement
    } else if at.distance_to(marsh) < 1.2 {
      Cover.wetland
    } else if parcels[cell] % 4 == 0 or parcels[cell] == ridge {
      Cover.forest
    } else {
      Cover.field
    }
  })
}

fn is_paved(at: Point, village: Point) -> Bool {
  (across, down) = ((at.x - village.x).abs(), (at.y - village.y).abs())
  across < 0.5 or (across < 4.5 and down < 1.5) or (across < 2.5 and down < 2.5)
}
