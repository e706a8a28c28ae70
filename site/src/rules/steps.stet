// Changes to a map's paint and farms, which can be made or taken back while other changes stay.
import extra/undo { History }
import ./farms { Farm }
import ./land { Cover }

// A change to one thing that each cell has, such as its cover.
pub data Change<T> { before: List<T>, after: List<T> } where before.size == after.size

// The map may have changed since this was worked out, as it does when another tab paints or marks.
pub fn Change.made_on<T: Equal + Copy>(self, cells: [T]) -> List<T> {
  require cells.size == @before.size
  claim result.size == cells.size
  claim every cell, found in cells { found != @before[cell] or result[cell] == @after[cell] }

  // It never wipes out work that it didn't know of.
  claim every cell, found in cells { found == @before[cell] or result[cell] == found }

  List.filled_by(cells.size, cell => {
    if cells[cell] == @before[cell] { @after[cell] } else { cells[cell] }
  })
}

pub fn Change.is_empty<T: Equal>(self) -> Bool { @after == @before }

fn Change.reversed<T: Copy>(self) -> Change<T> { Change { before: @after, after: @before } }

// One stroke can change both, since a key can pick another tool in the middle of it.
pub data Step { paint: Change<Cover>, marks: Change<Farm?> }

// The steps that Undo and Redo go through. `latest` is the one that Undo would take back.
pub type Steps { latest: Step? = none, others: History<Step?> = History.new(max_steps: 200) }

pub fn Steps.new() -> Steps { Steps {} }

pub fn Steps.can_undo(self) -> Bool { @others.can_undo() }

pub fn Steps.can_redo(self) -> Bool { @others.can_redo() }

pub fn Steps.record(edit self, take step: Step) { @others.record(replace(edit @latest, step)) }

// Each of these returns the step to make, if there's one.
pub fn Steps.undo(edit self) -> Step? {
  undone = copy try @latest
  if @others.undo(edit @latest) {
    Step { paint: undone.paint.reversed(), marks: undone.marks.reversed() }
  } else {
    none
  }
}

pub fn Steps.redo(edit self) -> Step? {
  if @others.redo(edit @latest) { @latest } else { none }
}
