// Small landscapes that the rules' tests share.
import random
import ./land { Cover, Rates }
import ./basin { Basin }
import ./drainage { Drainage }
import ./flood { Terrain }
import ./grid { Cell, Grid }
import ./question { Question }
import ./runoff { Flow, Load }

pub fn drainage_of(columns: Size, heights: [Int]) -> Drainage {
  Drainage.of(Terrain { grid: Grid { columns, rows: heights.size / columns }, heights })
}

// Ground of any shape from 1 by 1 to 8 by 8. It has few heights, so it's full of ties and hollows.
pub fn rough_ground(seed: Int) -> Drainage {
  var rng = random.new(seed)
  (columns, rows, highest) = (rng.between(1, 8), rng.between(1, 8), rng.between(0, 9))
  drainage_of(columns, List.filled_by(columns * rows, _ => 300 * rng.between(0, highest)))
}

// One row of five cells that falls 5% to the east, where the last two have a stream.
pub fn ramp() -> Basin { Basin.of(drainage_of(5, [4000, 3000, 2000, 1000, 0]), 4) }

pub fn random_covers(seed: Int, count: Size) -> List<Cover> {
  var rng = random.new(seed)
  List.filled_by(count, _ => Cover.all[rng.below(Cover.all.size)])
}

// The whole of a basin, as the land to advise on.
pub fn all_of(basin: Basin) -> List<Bool> { List.filled(basin.sites.size, true) }

// The usual rates, in a thunderstorm.
pub const for_soil = Question { rates: Rates {}, storm: :thunderstorm, measure: :soil }
pub const for_water = Question { ..for_soil, measure: :water }

// About two cells in three.
pub fn random_farm(seed: Int, count: Size) -> List<Bool> {
  var rng = random.new(seed +% 1)
  List.filled_by(count, _ => rng.below(3) > 0)
}

// Five cells by three. Cells 6 and 7 are a pond, whose stream runs east through 8 and 9.
pub fn hollow() -> Basin {
  Basin.of(drainage_of(5, [9, 9, 9, 9, 9] + [9, 2, 1, 5, 3] + [9, 9, 9, 9, 9]), 99)
}

// The cells of each body of water. They're found as the eye does, by which ones touch.
pub fn ponds_of(drainage: Drainage) -> List<List<Cell>> {
  var ponds = List<List<Cell>>()
  for cell in drainage.grid.cells().filter(it => drainage.is_pond(it)) {
    near = drainage.grid.neighbors(cell)
    joined = ponds.filter(pond => pond.any(it => near.has(it))).flat_map(pond => pond) + [cell]
    ponds.retain(pond => not joined.has(pond[0]))
    ponds.push(joined)
  }

  ponds
}

// What arrives at some cells from all the others, and what they shed, hold and pass on to others.
pub fn loads_across(drainage: Drainage, flows: [Flow], cells: [Cell]) -> List<Load> {
  var arriving = Load {}, shed = Load {}, held = Load {}, out = Load {}
  for cell, flow in flows {
    goes_inside = drainage.next[cell] is some(below) and cells.has(below)
    if cells.has(cell) {
      shed = shed.plus(flow.shed)
      held = held.plus(flow.held)
      if not goes_inside { out = out.plus(flow.out) }
    } else if goes_inside {
      arriving = arriving.plus(flow.out)
    }
  }

  [arriving, shed, held, out]
}
