// All that's saved in the browser.
import json { Json }
import ./rules/farms { Farm }
import ./rules/land { Cover, Rates, Storm }
import ./valley/valley { map_grid }

pub table ValleyName | label: Str    | number: Int {
  heron              | "Heron Vale"  | 2
  otter              | "Otter Dale"  | 4
  curlew             | "Curlew Glen" | 8
  teal               | "Teal Mere"   | 3
}

pub ValleyName is Json

pub type Painting = List<Cover> where it.size == map_grid.columns * map_grid.rows

// The farm that each cell belongs to, if any.
pub type Marking = List<Farm?> where it.size == map_grid.columns * map_grid.rows

pub type FarmName = Text where it.char_count() <= 30, "Use up to 30 characters."

pub data Plan {
  valley: ValleyName = :heron,
  storm: Storm = :thunderstorm,
  rates: Rates = Rates {},
  paintings: Map<ValleyName, Painting> = Map(),
  markings: Map<ValleyName, Marking> = Map(),
  farm_names: Map<(ValleyName, Farm), FarmName> = Map(),
}

pub Plan is Json

pub fn Plan.name_of(self, valley: ValleyName, farm: Farm) -> FarmName {
  if @farm_names.get((valley, farm)) is some(name) and not name.is_blank() {
    name
  } else {
    farm.first_name
  }
}
