// The land that an outline on the map takes in.
import ./basin { Basin }
import ./drainage { Drainage }
import ./grid { Cell }

// Some land, and the cell from which its water is followed onward.
pub data Catchment { is_inside: List<Bool>, outlet: Cell }

// The land that feeds a cell, or that feeds any of its pond if it's in one.
pub fn land_feeding(drainage: Drainage, cell: Cell) -> Catchment {
  require cell < drainage.next.size
  claim result.outlet == drainage.outlet_of(cell) and result.is_inside.size == drainage.next.size
  claim every from, is_inside in result.is_inside {
    is_inside == drainage.reaches(from, result.outlet)
  }

  // No field that feeds the pond is left out, wherever its water comes in.
  claim every from, is_inside in result.is_inside {
    every part in 0..drainage.next.size {
      if drainage.outlet_of(part) == result.outlet and drainage.reaches(from, part) { is_inside }
    }
  }

  outlet = drainage.outlets()[cell]
  prove every from in 0..drainage.next.size {
    every part in 0..drainage.next.size {
      if drainage.reaches(from, part) { drainage.reaches(from, drainage.outlet_of(part)) }
    }
  } by {
    reaches_outlet(drainage, from, part)
  }

  Catchment { is_inside: drainage.catchment(outlet), outlet }
}

proof fn reaches_outlet(drainage: Drainage, from: Cell, part: Cell) {
  require from < drainage.next.size and part < drainage.next.size
  claim if drainage.reaches(from, part) { drainage.reaches(from, drainage.outlet_of(part)) }
  decreases drainage.order.ranks[from]

  if drainage.next[from] is some(below) { reaches_outlet(drainage, below, part) }
}

// A strip's own cells, and the hillside whose water first meets a stream or a pond at one of them.
// What's already in the stream runs past it. The cells are in the order that the stream comes to
// them.
pub fn land_filtered(basin: Basin, strip: [Cell]) -> Catchment {
  require strip.size >= 1
  claim result.outlet == strip.last() and result.is_inside.size == basin.sites.size
  claim every cell, is_inside in result.is_inside {
    is_inside == meets_water_at(basin, cell, strip)
  }

  var is_inside = List.filled(basin.sites.size, false)
  for rank, cell in basin.drainage.order.cells {
    invariant every done in 0..is_inside.size {
      if basin.drainage.order.ranks[done] < rank {
        is_inside[done] == meets_water_at(basin, done, strip)
      }
    }

    is_inside[cell] = if basin.sites[cell].place == :hillside {
      basin.drainage.next[cell] is some(below) and is_inside[below]
    } else {
      strip.has(cell)
    }
  }

  Catchment { is_inside, outlet: strip[strip.size - 1] }
}

spec fn meets_water_at(basin: Basin, cell: Cell, banks: [Cell]) -> Bool {
  require cell < basin.sites.size

  first_water(basin, cell) is some(bank) and banks.has(bank)
}

// The first stream or pond on a cell's way down, or none if it runs off the map before that.
spec fn first_water(basin: Basin, cell: Cell) -> Cell? {
  require cell < basin.sites.size
  decreases basin.drainage.order.ranks[cell]

  if basin.sites[cell].place != :hillside { return cell }
  first_water(basin, try basin.drainage.next[cell])
}
