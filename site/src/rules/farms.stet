// Who farms each cell.
import json { Json }
import ./basin { Basin }

pub table Farm | first_name: Str {
  one          | "Farm 1"
  two          | "Farm 2"
  three        | "Farm 3"
  four         | "Farm 4"
  five         | "Farm 5"
  six          | "Farm 6"
}

pub Farm is Json

// Gives a farm the brushed cells, whoever had them. A pond is nobody's.
pub fn Farm.mark(self, basin: Basin, owners: [Farm?], is_brushed: [Bool]) -> List<Farm?> {
  require owners.size == basin.sites.size and is_brushed.size == owners.size
  claim result.size == owners.size
  claim every cell, owner in result {
    if is_brushed[cell] and not basin.sites[cell].place.is_pond() {
      owner == self
    } else {
      owner == owners[cell]
    }
  }

  List.filled_by(owners.size, cell => {
    if is_brushed[cell] and not basin.sites[cell].place.is_pond() { self } else { owners[cell] }
  })
}

// Frees those of the brushed cells that are this farm's.
pub fn Farm.unmark(self, owners: [Farm?], is_brushed: [Bool]) -> List<Farm?> {
  require is_brushed.size == owners.size
  claim result.size == owners.size
  claim every cell, owner in owners {
    if owner == self {
      result[cell] == if is_brushed[cell] { none } else { owner }
    }
  }

  // A neighbor never loses land to it.
  claim every cell, owner in owners { owner == self or result[cell] == owner }

  List.filled_by(owners.size, cell => {
    if is_brushed[cell] and owners[cell] == self { none } else { owners[cell] }
  })
}
