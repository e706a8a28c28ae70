// All that's saved in the browser.
import json { Json }
import ./rules/farms { Farm }
import ./rules/land { Cover, Rates, Storm }
import ./rules/steps { Snapshot, Step }
import ./valley/valley { Valley, map_grid }

pub table ValleyName | label: Str    | number: Int {
  heron              | "Heron Vale"  | 2
  otter              | "Otter Dale"  | 4
  curlew             | "Curlew Glen" | 8
  teal               | "Teal Mere"   | 3
}

pub ValleyName is Json

// A Snapshot's covers and owners, as they're saved. The plans in people's browsers have these under
// the names `paintings` and `markings`, so this file keeps to those.
pub type Painting = List<Cover> where it.size == map_grid.columns * map_grid.rows
pub type Marking = List<Farm?> where it.size == map_grid.columns * map_grid.rows

pub type FarmName = Text where it.char_count() <= 30, "Use up to 30 characters."

pub data Plan {
  valley: ValleyName = :heron,
  storm: Storm = :thunderstorm,
  rates: Rates = Rates {},
  paintings: Map<ValleyName, Painting> = Map(),
  markings: Map<ValleyName, Marking> = Map(),
  farm_names: Map<(ValleyName, Farm), FarmName> = Map(),
}

pub Plan is Json

pub fn Plan.name_of(self, valley: ValleyName, farm: Farm) -> FarmName {
  if @farm_names.get((valley, farm)) is some(name) and not name.is_blank() {
    name
  } else {
    farm.first_name
  }
}

// What's saved may have been edited by hand, so this drops any cover or owner that it gives a pond.
pub fn Plan.map_of(self, name: ValleyName, valley: Valley) -> Snapshot {
  (basin, size) = (valley.basin, valley.start.size)
  painting = @paintings.get(name) else valley.start
  owners = if @markings.get(name) is some(marking) {
    List.filled_by(size, cell => if basin.sites[cell].place.is_pond() {
      none
    } else {
      marking[cell]
    })
  } else {
    List<Farm?>.filled(size, none)
  }

  Snapshot { covers: basin.repaint(valley.start, List.filled(size, true), painting), owners }
}

// A valley has no painting or marking until the first step that changes it, which begins from the
// starting map.
pub fn Plan.apply(edit self, name: ValleyName, step: Step) {
  if not step.covers.is_empty() {
    @paintings[name] = step.covers.made_on(@paintings.get(name) else step.covers.before)
  }

  if not step.owners.is_empty() {
    @markings[name] = step.owners.made_on(@markings.get(name) else step.owners.before)
  }
}
