// The valley that's open, how it's painted, and what the storm does to it.
import storage
import extra/undo { History }
import ./plan { Painting, Plan, ValleyName }
import ./rules/grid { Cell }
import ./rules/land { Cover, Rates, Storm }
import ./rules/routing { route }
import ./valley/valley { Valley }

// Undo would wipe out what another tab has just painted, so its steps are dropped then.
live saved = storage.slot("watershed", Plan {}, on.outside_change: forget_steps())

pub live valley_name = @saved.value.valley
pub live valley = Valley.numbered(@valley_name.number)
pub live storm = @saved.value.storm
pub live rates = @saved.value.rates
pub live is_unreadable = @saved.is_unreadable

// The map in the middle of a stroke, which isn't a step for Undo until it's finished.
var draft: List<Cover>? = none
var history = History<List<Cover>>.new(max_steps: 200)

pub live finished_covers: List<Cover> = @saved.value.paintings.get(@valley_name) else @valley.start
pub live covers = @draft else @finished_covers
pub live now = route(@valley.basin, @covers, @rates, @storm)
pub live finished = route(@valley.basin, @finished_covers, @rates, @storm)
pub live was = route(@valley.basin, @valley.start, @rates, @storm)
pub live is_repainted = List.filled_by(@covers.size, cell => @covers[cell] != @valley.start[cell])
pub live is_drafting = @draft is not none
pub live can_undo = @history.can_undo()
pub live can_redo = @history.can_redo()

// No tool or button paints a pond. The page tests check this after every event.
tested claim every cell, site in @valley.basin.sites {
  if site.place.is_pond() { not @is_repainted[cell] }
}

pub fn open_valley(name: ValleyName) {
  forget_steps()
  @saved.change(it => it.valley = name)
}

pub fn choose_storm(chosen: Storm) { @saved.change(it => it.storm = chosen) }

pub fn set_rates(edited: Rates) { @saved.change(it => it.rates = edited) }

pub fn add_to_draft(is_chosen: [Bool], paint: [Cover]) {
  @draft = @valley.basin.repaint(@covers, is_chosen, paint)
}

pub fn drop_draft() { @draft = none }

pub fn keep_draft() {
  if @draft.take() is some(draft) { change_to(draft) }
}

pub fn plant(cells: [Cell], cover: Cover) {
  change_to(@valley.basin.plant(@finished_covers, cells, cover))
}

pub fn start_over() { change_to(@valley.start) }

pub fn undo() {
  var restored = @finished_covers
  if @history.undo(edit restored) { store(restored) }
}

pub fn redo() {
  var restored = @finished_covers
  if @history.redo(edit restored) { store(restored) }
}

fn change_to(take changed: List<Cover>) {
  if changed == @finished_covers { return }
  @history.record(@finished_covers)
  store(changed)
}

fn store(changed: Painting) {
  @draft = none
  name = @valley_name
  @saved.change(it => it.paintings[name] = copy changed)
}

fn forget_steps() {
  @draft = none
  @history.clear()
}
