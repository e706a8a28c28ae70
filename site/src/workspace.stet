// The valley that's open, how it's painted and farmed, and what the storm does to it.
import storage
import ./plan { FarmName, Plan, ValleyName }
import ./rules/farms { Farm }
import ./rules/grid { Cell }
import ./rules/land { Cover, Rates, Storm }
import ./rules/routing { route }
import ./rules/steps { Change, Snapshot, Step, Steps }
import ./valley/valley { Valley, map_grid }

// Another tab may have saved since this one last heard, so each change is made to the plan that
// `change` gives it.
live saved = storage.slot("watershed", Plan {}, on.outside_change: hear_other_tab())

pub live valley_name = @saved.value.valley
pub live valley = Valley.numbered(@valley_name.number)
pub live storm = @saved.value.storm
pub live rates = @saved.value.rates
live farm_names = Farm.all.map(farm => @saved.value.name_of(@valley_name, farm))
pub live is_unreadable = @saved.is_unreadable

// A stroke so far, which isn't saved or a step for Undo until it's finished.
data Draft { valley: ValleyName, step: Step }

var draft: Draft? = none
var steps = Map<ValleyName, Steps>()

pub live finished_covers = saved_covers(@valley_name, @valley)
pub live covers = @draft.map(it => it.step.paint.made_on(@finished_covers)) else @finished_covers
pub live finished_owners = saved_owners(@valley_name, @valley)
pub live owners = @draft.map(it => it.step.marks.made_on(@finished_owners)) else @finished_owners
pub live now = route(@valley.basin, @covers, @rates, @storm)
pub live finished = route(@valley.basin, @finished_covers, @rates, @storm)
pub live was = route(@valley.basin, @valley.start, @rates, @storm)
pub live is_repainted = List.filled_by(@covers.size, cell => @covers[cell] != @valley.start[cell])
pub live is_drafting = @draft is not none
pub live can_undo = @steps.get(@valley_name) is some(own) and own.can_undo()
pub live can_redo = @steps.get(@valley_name) is some(own) and own.can_redo()

// Nothing paints or marks a pond. The page tests check this after every event.
tested claim every cell, site in @valley.basin.sites {
  if site.place.is_pond() { not @is_repainted[cell] and @owners[cell] is none }
}

pub fn open_valley(name: ValleyName) {
  keep_draft()
  @saved.change(it => it.valley = name)
}

pub fn choose_storm(chosen: Storm) { @saved.change(it => it.storm = chosen) }

pub fn edit_rates(was: Rates, now: Rates) {
  @saved.change(it => it.rates = it.rates.with_edits(was, now))
}

pub fn name_of(farm: Farm) -> FarmName { @farm_names[Int(farm)] }

// This is told the valley, since another tab may open a different one while the name is typed.
pub fn rename(in_valley: ValleyName, farm: Farm, name: FarmName) {
  @saved.change(it => it.farm_names[(in_valley, farm)] = name.trim())
}

pub fn draft_paint(is_chosen: [Bool], paint: [Cover]) {
  draft_to(@valley.basin.repaint(@covers, is_chosen, paint), @owners)
}

pub fn draft_mark(is_chosen: [Bool], farm: Farm) {
  draft_to(@covers, farm.mark(@valley.basin, @owners, is_chosen))
}

pub fn draft_unmark(is_chosen: [Bool], farm: Farm) {
  draft_to(@covers, farm.unmark(@owners, is_chosen))
}

pub fn drop_draft() { @draft = none }

pub fn keep_draft() {
  if @draft.take() is some(draft) { make(draft.valley, draft.step) }
}

pub fn plant(cells: [Cell], cover: Cover) {
  make(@valley_name, step_to(@valley.basin.plant(@finished_covers, cells, cover), @finished_owners))
}

// These two are told the valley, since another tab may open a different one while Start over asks.
pub fn repainted_in(name: ValleyName) -> Int {
  paint = clearing(name).paint
  map_grid.cells().count(cell => paint.before[cell] != paint.after[cell])
}

pub fn start_over(name: ValleyName) { make(name, clearing(name)) }

pub fn undo() { take_step(@valley_name, (edit own) => own.undo()) }

pub fn redo() { take_step(@valley_name, (edit own) => own.redo()) }

// It may have painted in any valley. It may have opened another too, so a stroke ends here.
fn hear_other_tab() {
  for name in @steps.keys() { @steps[name].hear(snapshot(name)) }
  keep_draft()
}

fn snapshot(name: ValleyName) -> Snapshot {
  if name == @valley_name {
    return Snapshot { covers: @finished_covers, owners: @finished_owners }
  }

  named = Valley.numbered(name.number)
  Snapshot { covers: saved_covers(name, named), owners: saved_owners(name, named) }
}

// What's saved may have been edited by hand, so it's painted on as a stroke is, which spares ponds.
fn saved_covers(name: ValleyName, named: Valley) -> List<Cover> {
  painting = @saved.value.paintings.get(name) else named.start
  named.basin.repaint(named.start, List.filled(named.start.size, true), painting)
}

fn saved_owners(name: ValleyName, named: Valley) -> List<Farm?> {
  marking = @saved.value.markings.get(name) else return List<Farm?>.filled(named.start.size, none)
  List.filled_by(marking.size, cell => {
    if named.basin.sites[cell].place.is_pond() { none } else { marking[cell] }
  })
}

fn clearing(name: ValleyName) -> Step {
  named = Valley.numbered(name.number)
  marking = saved_owners(name, named)
  Step {
    paint: Change { before: saved_covers(name, named), after: named.start },
    marks: Change { before: marking, after: marking },
  }
}

fn draft_to(take painting: List<Cover>, take marking: List<Farm?>) {
  @draft = Draft { valley: @valley_name, step: step_to(painting, marking) }
}

fn step_to(take painting: List<Cover>, take marking: List<Farm?>) -> Step {
  Step {
    paint: Change { before: @finished_covers, after: painting },
    marks: Change { before: @finished_owners, after: marking },
  }
}

fn make(name: ValleyName, step: Step) {
  if step.paint.is_empty() and step.marks.is_empty() { return }
  take_step(name, (edit own) => own.record(step))
}

// This catches up first, since a tab that was asleep hasn't heard what another has saved.
fn take_step(name: ValleyName, choose: fn(edit Steps) -> Step?) {
  @saved.read_again()
  found = snapshot(name)
  edit own = @steps.get_or_insert(name, Steps(found))
  own.hear(found)
  if choose(edit own) is some(step) { store(name, step) }
}

// A valley has no painting or marking saved until the first step that changes it, which begins from
// the starting map.
fn store(name: ValleyName, step: Step) {
  (paint, marks) = (step.paint, step.marks)
  @saved.change(it => {
    if not paint.is_empty() {
      it.paintings[name] = paint.made_on(it.paintings.get(name) else paint.before)
    }

    if not marks.is_empty() {
      it.markings[name] = marks.made_on(it.markings.get(name) else marks.before)
    }
  })
}
