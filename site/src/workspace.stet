// The work that's saved in the browser and shared by its tabs: the open valley, the storm, the
// rates, and each valley's map.
import storage
import ./draft
import ./history
import ./plan { FarmName, Plan, ValleyName }
import ./rules/farms { Farm }
import ./rules/grid { Cell }
import ./rules/land { Cover, Rates, Storm }
import ./rules/steps { Snapshot, Step }
import ./valley/valley { Valley, map_grid }

// Another tab may have saved since this one last heard, so each change is made to the plan that
// `change` gives it.
live saved = storage.slot("watershed", Plan {}, on.outside_change: hear_other_tab())

pub live valley_name = @saved.value.valley
pub live valley = Valley.numbered(@valley_name.number)
pub live storm = @saved.value.storm
pub live rates = @saved.value.rates
live farm_names = Farm.all.map(farm => @saved.value.name_of(@valley_name, farm))
pub live is_unreadable = @saved.is_unreadable

// The open valley's map, without the stroke that's in draft.stet.
pub live map = @saved.value.map_of(@valley_name, @valley)

// What reads this, and not all of the map, isn't worked out again when only an owner changes.
pub live covers = @map.covers

// Making a valley is slow, so this uses the map that's already there for the open one.
pub fn map_of(name: ValleyName) -> Snapshot {
  if name == @valley_name { return @map }
  @saved.value.map_of(name, Valley.numbered(name.number))
}

pub fn name_of(farm: Farm) -> FarmName { @farm_names[Int(farm)] }

pub fn open_valley(name: ValleyName) {
  draft.keep()
  @saved.change(it => it.valley = name)
}

pub fn choose_storm(chosen: Storm) { @saved.change(it => it.storm = chosen) }

pub fn edit_rates(was: Rates, now: Rates) {
  @saved.change(it => it.rates = it.rates.with_edits(was, now))
}

// This is told the valley, since another tab may open a different one while the name is typed.
pub fn rename(in_valley: ValleyName, farm: Farm, name: FarmName) {
  @saved.change(it => it.farm_names[(in_valley, farm)] = name.trim())
}

pub fn plant(cells: [Cell], cover: Cover) {
  planted = @valley.basin.plant(@covers, cells, cover)
  history.record(@valley_name, Step.between(@map, Snapshot { ..@map, covers: planted }))
}

// These two are told the valley, since another tab may open a different one while Start over asks.
pub fn repainted_in(name: ValleyName) -> Int {
  change = clearing(name).covers
  map_grid.cells().count(cell => change.before[cell] != change.after[cell])
}

pub fn start_over(name: ValleyName) { history.record(name, clearing(name)) }

// The step that would put a valley's starting covers back.
fn clearing(name: ValleyName) -> Step {
  named = Valley.numbered(name.number)
  found = @saved.value.map_of(name, named)
  Step.between(found, Snapshot { ..found, covers: named.start })
}

// This is for history.stet alone, which would take any other change to a map for another tab's.
pub fn save_step(name: ValleyName, step: Step) { @saved.change(it => it.apply(name, step)) }

pub fn read_again() { @saved.read_again() }

// It may have painted in any valley. It may have opened another too, so a stroke ends here.
fn hear_other_tab() {
  history.hear_other_tab()
  draft.keep()
}
