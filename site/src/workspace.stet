// The valley that's open, how it's painted and farmed, and what the storm does to it.
import storage
import ./plan { FarmName, Plan, ValleyName }
import ./rules/farms { Farm }
import ./rules/grid { Cell }
import ./rules/land { Cover, Rates, Storm }
import ./rules/routing { route }
import ./rules/steps { Snapshot, Step, Steps }
import ./valley/valley { Valley, map_grid }

// Another tab may have saved since this one last heard, so each change is made to the plan that
// `change` gives it.
live saved = storage.slot("watershed", Plan {}, on.outside_change: hear_other_tab())

pub live valley_name = @saved.value.valley
pub live valley = Valley.numbered(@valley_name.number)
pub live storm = @saved.value.storm
pub live rates = @saved.value.rates
live farm_names = Farm.all.map(farm => @saved.value.name_of(@valley_name, farm))
pub live is_unreadable = @saved.is_unreadable

// A stroke so far, which isn't saved or a step for Undo until it's finished.
data Draft { valley: ValleyName, step: Step }

var draft: Draft? = none
var steps = Map<ValleyName, Steps>()

pub live finished_map = @saved.value.map_of(@valley_name, @valley)
live map = @draft.map(it => it.step.made_on(@finished_map)) else @finished_map
pub live finished_covers = @finished_map.covers
pub live covers = @map.covers
pub live owners = @map.owners
pub live now = route(@valley.basin, @covers, @rates, @storm)
pub live finished = route(@valley.basin, @finished_covers, @rates, @storm)
pub live was = route(@valley.basin, @valley.start, @rates, @storm)
pub live is_repainted = List.filled_by(@covers.size, cell => @covers[cell] != @valley.start[cell])
pub live is_drafting = @draft is not none
pub live can_undo = @steps.get(@valley_name) is some(own) and own.can_undo()
pub live can_redo = @steps.get(@valley_name) is some(own) and own.can_redo()

// Nothing paints or marks a pond. The page tests check this after every event.
tested claim every cell, site in @valley.basin.sites {
  if site.place.is_pond() { not @is_repainted[cell] and @owners[cell] is none }
}

pub fn open_valley(name: ValleyName) {
  keep_draft()
  @saved.change(it => it.valley = name)
}

pub fn choose_storm(chosen: Storm) { @saved.change(it => it.storm = chosen) }

pub fn edit_rates(was: Rates, now: Rates) {
  @saved.change(it => it.rates = it.rates.with_edits(was, now))
}

pub fn name_of(farm: Farm) -> FarmName { @farm_names[Int(farm)] }

// This is told the valley, since another tab may open a different one while the name is typed.
pub fn rename(in_valley: ValleyName, farm: Farm, name: FarmName) {
  @saved.change(it => it.farm_names[(in_valley, farm)] = name.trim())
}

pub fn draft_paint(is_chosen: [Bool], paint: [Cover]) {
  draft_to(Snapshot { ..@map, covers: @valley.basin.repaint(@covers, is_chosen, paint) })
}

pub fn draft_mark(is_chosen: [Bool], farm: Farm) {
  draft_to(Snapshot { ..@map, owners: farm.mark(@valley.basin, @owners, is_chosen) })
}

pub fn draft_unmark(is_chosen: [Bool], farm: Farm) {
  draft_to(Snapshot { ..@map, owners: farm.unmark(@owners, is_chosen) })
}

pub fn drop_draft() { @draft = none }

pub fn keep_draft() {
  if @draft.take() is some(draft) { record(draft.valley, draft.step) }
}

pub fn plant(cells: [Cell], cover: Cover) {
  planted = Snapshot {
    ..@finished_map,
    covers: @valley.basin.plant(@finished_covers, cells, cover),
  }

  record(@valley_name, Step.between(@finished_map, planted))
}

// These two are told the valley, since another tab may open a different one while Start over asks.
pub fn repainted_in(name: ValleyName) -> Int {
  change = clearing(name).covers
  map_grid.cells().count(cell => change.before[cell] != change.after[cell])
}

pub fn start_over(name: ValleyName) { record(name, clearing(name)) }

pub fn undo() { take_step(@valley_name, (edit own) => own.undo()) }

pub fn redo() { take_step(@valley_name, (edit own) => own.redo()) }

// It may have painted in any valley. It may have opened another too, so a stroke ends here.
fn hear_other_tab() {
  for name in @steps.keys() { @steps[name].hear(map_of(name)) }
  keep_draft()
}

fn record(name: ValleyName, step: Step) {
  if step.is_empty() { return }
  take_step(name, (edit own) => own.record(step))
}

// This catches up first, since a tab that was asleep hasn't heard what another has saved.
fn take_step(name: ValleyName, choose: fn(edit Steps) -> Step?) {
  @saved.read_again()
  found = map_of(name)
  edit own = @steps.get_or_insert(name, Steps(found))
  own.hear(found)
  if choose(edit own) is some(step) { @saved.change(it => it.apply(name, step)) }
}

// Making a valley is slow, so the open one's map is used as it's already been worked out.
fn map_of(name: ValleyName) -> Snapshot {
  if name == @valley_name { return @finished_map }
  @saved.value.map_of(name, Valley.numbered(name.number))
}

fn clearing(name: ValleyName) -> Step {
  named = Valley.numbered(name.number)
  found = @saved.value.map_of(name, named)
  Step.between(found, Snapshot { ..found, covers: named.start })
}

fn draft_to(take drafted: Snapshot) {
  @draft = Draft { valley: @valley_name, step: Step.between(@finished_map, drafted) }
}
