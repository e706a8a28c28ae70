// Changes to a map's paint, which can be made or taken back while other changes stay.
import extra/undo { History }
import ./land { Cover }

pub data Step { before: List<Cover>, after: List<Cover> } where before.size == after.size

// The map may have changed since the step was worked out, as it does when another tab paints.
pub fn Step.made_on(self, covers: [Cover]) -> List<Cover> {
  require covers.size == @before.size
  claim result.size == covers.size
  claim every cell, cover in covers { cover != @before[cell] or result[cell] == @after[cell] }

  // It never wipes out paint that it didn't know of.
  claim every cell, cover in covers { cover == @before[cell] or result[cell] == cover }

  List.filled_by(covers.size, cell => {
    if covers[cell] == @before[cell] { @after[cell] } else { covers[cell] }
  })
}

// The steps that Undo and Redo go through. `latest` is the one that Undo would take back.
pub type Steps { latest: Step? = none, others: History<Step?> = History.new(max_steps: 200) }

pub fn Steps.new() -> Steps { Steps {} }

pub fn Steps.can_undo(self) -> Bool { @others.can_undo() }

pub fn Steps.can_redo(self) -> Bool { @others.can_redo() }

pub fn Steps.record(edit self, take step: Step) { @others.record(replace(edit @latest, step)) }

// Each of these returns the step to make, if there's one.
pub fn Steps.undo(edit self) -> Step? {
  undone = copy try @latest
  if @others.undo(edit @latest) {
    Step { before: undone.after, after: undone.before }
  } else {
    none
  }
}

pub fn Steps.redo(edit self) -> Step? {
  if @others.redo(edit @latest) { @latest } else { none }
}
