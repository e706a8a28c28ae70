// The ground under the paint: where it drains, how steep it is, and its streams and ponds.
import ./drainage { Drainage }
import ./grid { Cell }
import ./land { Cover }
import ./runoff { Amount, Place, Site, cell_meters, cell_square_meters }

// Erosion stops growing at this slope, in percent.
const steepest_slope = 20

pub type Basin { pub readonly drainage: Drainage, pub readonly sites: List<Site> }
  claim @sites.size == @drainage.next.size
  // The storm, the brush and the advice treat a cell as a pond just if it's in a hollow.
  claim every cell, site in @sites {
    site.place.is_pond() == (@drainage.levels[cell] > @drainage.heights[cell])
  }

// A stream begins where a cell drains `stream_size` cells, and wherever a pond spills.
pub fn Basin.of(drainage: Drainage, stream_size: Int) -> Basin {
  claim result.drainage == drainage

  // Water leaves a pond only through an outlet, and never leaves a stream for a hillside.
  claim every cell, below in drainage.next {
    if below is some(to) { may_feed(result.sites[cell].place, result.sites[to].place) }
  }

  sizes = drainage.catchment_sizes()
  var places = List.filled(sizes.size, Place.hillside)
  var pond_liters = List.filled(sizes.size, 0)
  spec ranks = drainage.order.ranks
  for rank, cell in reverse drainage.order.cells {
    invariant every c, place in places {
      place.is_pond() == (ranks[c] >= rank and drainage.is_pond(c))
    }

    invariant every c, place in places {
      if ranks[c] >= rank and drainage.next[c] is some(to) {
        (place == :hillside or places[to] != :hillside)
          and (place == :pond) == (drainage.is_pond(c) and drainage.is_pond(to))
      }
    }

    if sizes[cell] >= stream_size { places[cell] = :streamside }
    below = drainage.next[cell] else continue
    if drainage.is_pond(cell) {
      liters = pond_liters[cell] + drainage.depth(cell) * cell_square_meters
      places[cell] = if drainage.is_pond(below) { :pond } else { :pond_outlet(liters) }
      pond_liters[below] += liters
    }

    if places[cell] != :hillside { places[below] = :streamside }
  }

  sites = List.filled_by(places.size, cell => Site {
    place: places[cell],
    slope: slope_at(drainage, cell),
  })

  Basin { drainage, sites }
}

spec fn may_feed(above: Place, below: Place) -> Bool {
  match above {
    :hillside => true
    :streamside => below != :hillside
    :pond => below.is_pond()
    :pond_outlet(_) => below == :streamside
  }
}

fn slope_at(drainage: Drainage, cell: Cell) -> Amount {
  below = drainage.next[cell] else return 0
  grid = drainage.grid
  is_straight =
    grid.row_of(cell) == grid.row_of(below) or grid.column_of(cell) == grid.column_of(below)
  run_millimeters = cell_meters * if is_straight { 1000 } else { 1414 }
  drop = drainage.levels[cell] - drainage.levels[below]
  min((drop * 100).ceil_div(run_millimeters), steepest_slope)
}

// Gives each chosen cell a new cover. A pond stays a pond.
pub fn Basin.repaint(self, covers: [Cover], is_chosen: [Bool], paint: [Cover]) -> List<Cover> {
  require covers.size == @sites.size and is_chosen.size == covers.size and paint.size == covers.size
  claim result.size == covers.size
  claim every cell, cover in result { is_chosen[cell] or cover == covers[cell] }
  claim every cell, cover in result {
    if @sites[cell].place.is_pond() {
      cover == covers[cell]
    } else if is_chosen[cell] {
      cover == paint[cell]
    }
  }

  List.filled_by(covers.size, cell => {
    if is_chosen[cell] and not @sites[cell].place.is_pond() { paint[cell] } else { covers[cell] }
  })
}

// Repaints a few cells with one cover, as the advice does.
pub fn Basin.plant(self, covers: [Cover], cells: [Cell], cover: Cover) -> List<Cover> {
  require covers.size == @sites.size
  claim result.size == covers.size
  claim every cell, now in result {
    now == if cells.has(cell) and not @sites[cell].place.is_pond() { cover } else { covers[cell] }
  }

  var is_chosen = List.filled(covers.size, false)
  for cell in cells { is_chosen[cell] = true }
  @repaint(covers, is_chosen, List.filled(covers.size, cover))
}
