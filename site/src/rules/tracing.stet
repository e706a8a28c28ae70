// The land that an outline on the map takes in.
import ./basin { Basin }
import ./drainage { Drainage }
import ./grid { Cell }

// Some land, and the cell from which its water is followed onward.
pub data Catchment { is_inside: List<Bool>, outlet: Cell }

// The land that feeds a cell, or that feeds any of its pond if it's in one.
pub fn land_feeding(drainage: Drainage, cell: Cell) -> Catchment {
  outlet = drainage.outlets()[cell]
  Catchment { is_inside: drainage.catchment(outlet), outlet }
}

// A strip's own cells, and the hillside whose water first meets a stream or a pond at one of them.
// What's already in the stream runs past it. The cells are in the order that the stream comes to
// them.
pub fn land_filtered(basin: Basin, strip: [Cell]) -> Catchment {
  require strip.size >= 1

  var is_inside = List.filled(basin.sites.size, false)
  for cell in basin.drainage.order.cells {
    is_inside[cell] = if basin.sites[cell].place == :hillside {
      basin.drainage.next[cell] is some(below) and is_inside[below]
    } else {
      strip.has(cell)
    }
  }

  Catchment { is_inside, outlet: strip[strip.size - 1] }
}
