// The land that an outline on the map takes in.
import ./drainage { Drainage }
import ./grid { Cell }

// Some land, and the cell from which its water is followed onward.
pub data Catchment { is_inside: List<Bool>, outlet: Cell }

// The land that feeds a cell, or that feeds any of its pond if it's in one.
pub fn land_feeding(drainage: Drainage, cell: Cell) -> Catchment {
  outlet = drainage.outlets()[cell]
  Catchment { is_inside: drainage.catchment(outlet), outlet }
}
