// The map as it's shown, which is the saved one with the stroke so far. A stroke isn't saved or a
// step for Undo until it's kept.
import ./history
import ./plan { ValleyName }
import ./rules/farms { Farm }
import ./rules/land { Cover }
import ./rules/steps { Snapshot, Step }
import ./workspace

data Stroke { valley: ValleyName, step: Step }

var stroke: Stroke? = none

live map = @stroke.map(it => it.step.made_on(workspace.map)) else workspace.map

// These are read apart, so that marking doesn't route the storm again, and painting doesn't draw
// the farms again.
pub live covers = @map.covers
pub live owners = @map.owners

pub live is_repainted =
  List.filled_by(@covers.size, cell => @covers[cell] != workspace.valley.start[cell])

pub live has_stroke = @stroke is not none

// Nothing paints or marks a pond. The page tests check this after every event.
tested claim every cell, site in workspace.valley.basin.sites {
  if site.place.is_pond() { not @is_repainted[cell] and @owners[cell] is none }
}

pub fn paint(is_chosen: [Bool], new_covers: [Cover]) {
  show(Snapshot { ..@map, covers: workspace.valley.basin.repaint(@covers, is_chosen, new_covers) })
}

pub fn mark(is_chosen: [Bool], farm: Farm) {
  show(Snapshot { ..@map, owners: farm.mark(workspace.valley.basin, @owners, is_chosen) })
}

pub fn unmark(is_chosen: [Bool], farm: Farm) {
  show(Snapshot { ..@map, owners: farm.unmark(@owners, is_chosen) })
}

pub fn keep() {
  if @stroke.take() is some(stroke) { history.record(stroke.valley, stroke.step) }
}

pub fn cancel() { @stroke = none }

fn show(take drawn: Snapshot) {
  @stroke = Stroke { valley: workspace.valley_name, step: Step.between(workspace.map, drawn) }
}
