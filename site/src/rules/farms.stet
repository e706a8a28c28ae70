// Who farms each cell, and what a storm does on one farm.
import json { Json }
import ./basin { Basin }
import ./grid { Cell }
import ./land { Cover, Rates, Storm }
import ./routing { route }
import ./runoff { Flow, Load, Measure }

pub table Farm | first_name: Str {
  one          | "Farm 1"
  two          | "Farm 2"
  three        | "Farm 3"
  four         | "Farm 4"
  five         | "Farm 5"
  six          | "Farm 6"
}

pub Farm is Json

// Gives a farm the brushed cells, whoever had them. A pond is nobody's.
pub fn Farm.mark(self, basin: Basin, owners: [Farm?], is_brushed: [Bool]) -> List<Farm?> {
  require owners.size == basin.sites.size and is_brushed.size == owners.size
  claim result.size == owners.size
  claim every cell, owner in result {
    if is_brushed[cell] and not basin.sites[cell].place.is_pond() {
      owner == self
    } else {
      owner == owners[cell]
    }
  }

  List.filled_by(owners.size, cell => {
    if is_brushed[cell] and not basin.sites[cell].place.is_pond() { self } else { owners[cell] }
  })
}

// Frees those of the brushed cells that are this farm's.
pub fn Farm.unmark(self, owners: [Farm?], is_brushed: [Bool]) -> List<Farm?> {
  require is_brushed.size == owners.size
  claim result.size == owners.size
  claim every cell, owner in owners {
    if owner == self {
      result[cell] == if is_brushed[cell] { none } else { owner }
    }
  }

  // A neighbor never loses land to it.
  claim every cell, owner in owners { owner == self or result[cell] == owner }

  List.filled_by(owners.size, cell => {
    if is_brushed[cell] and owners[cell] == self { none } else { owners[cell] }
  })
}

// Marks a farm's cells, or every cell for none, which is the whole valley.
pub fn land_of(owners: [Farm?], farm: Farm?) -> List<Bool> {
  claim result.size == owners.size
  claim every cell, is_own in result { is_own == (farm is none or owners[cell] == farm) }

  owners.map(owner => farm is none or owner == farm)
}

// The cells that advice may give up, from the top left.
pub fn own_fields(basin: Basin, covers: [Cover], is_own: [Bool]) -> List<Cell> {
  require covers.size == basin.sites.size and is_own.size == covers.size
  claim every cell: Cell {
    result.has(cell) == is_own_field(basin, covers, is_own, cell)
  }

  claim every at in 1..result.size { result[at - 1] < result[at] }

  basin.drainage.grid.cells().filter(
    cell => is_own[cell] and covers[cell] == :field and not basin.sites[cell].place.is_pond()
  )
}

// The map has a cover under each pond too, and that's often a field.
pub spec fn is_own_field(basin: Basin, covers: [Cover], is_own: [Bool], cell: Cell) -> Bool {
  cell < basin.sites.size
    and is_own.get(cell) == true
    and covers.get(cell) == Cover.field
    and not basin.sites[cell].place.is_pond()
}

// What a farm's own cells shed, whatever becomes of it.
pub fn shed_on(is_own: [Bool], flows: [Flow]) -> Load {
  require is_own.size == flows.size
  claim every measure: Measure {
    result.of(measure) == range_list(0, flows.size)
      .sum(cell => if is_own[cell] { flows[cell].shed.of(measure) } else { 0 })
  }

  var shed = Load {}
  for cell, flow in flows {
    if is_own[cell] { shed = shed.plus(flow.shed) }
  }

  shed
}

// An amount is below zero where the paint does harm.
pub data Kept { soil: Int, water: Int }

// How much more would leave the map, if this farm alone went back to its starting covers.
pub fn kept_by_paint(
  basin: Basin,
  covers: [Cover],
  start: [Cover],
  is_own: [Bool],
  rates: Rates,
  storm: Storm,
) -> Kept {
  require start.size == covers.size and is_own.size == covers.size
  claim every reverted: List<Cover> {
    if reverted == List.filled_by(covers.size, cell => if is_own[cell] {
      start[cell]
    } else {
      covers[cell]
    }) {
      result.soil
          == route(basin, reverted, rates, storm).totals.leaving.soil
            - route(basin, covers, rates, storm).totals.leaving.soil
        and result.water
          == route(basin, reverted, rates, storm).totals.leaving.water
            - route(basin, covers, rates, storm).totals.leaving.water
    }
  }

  // A farm never gets the credit or the blame for a neighbor's paint alone.
  claim if (every cell, cover in covers { not is_own[cell] or cover == start[cell] }) {
    result == Kept { soil: 0, water: 0 }
  }

  unpainted =
    List.filled_by(covers.size, cell => if is_own[cell] { start[cell] } else { covers[cell] })
  was = route(basin, unpainted, rates, storm).totals.leaving
  now = route(basin, covers, rates, storm).totals.leaving
  Kept { soil: was.soil - now.soil, water: was.water - now.water }
}
