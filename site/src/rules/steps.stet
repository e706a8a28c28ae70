// Changes to a map's paint and farms, which can be made or taken back while other changes stay.
import ./farms { Farm }
import ./land { Cover }

const max_steps = 200

// A change to one thing that each cell has, such as its cover.
pub data Change<T> { before: List<T>, after: List<T> } where before.size == after.size

// The map may have changed since this was worked out, as it does when another tab paints or marks.
pub fn Change.made_on<T: Equal + Copy>(self, cells: [T]) -> List<T> {
  require cells.size == @before.size
  claim result.size == cells.size
  claim every cell, found in cells { found != @before[cell] or result[cell] == @after[cell] }

  // It never wipes out work that it didn't know of.
  claim every cell, found in cells { found == @before[cell] or result[cell] == found }

  List.filled_by(cells.size, cell => {
    if cells[cell] == @before[cell] { @after[cell] } else { cells[cell] }
  })
}

pub fn Change.is_empty<T: Equal>(self) -> Bool { @after == @before }

fn Change.reversed<T: Copy>(self) -> Change<T> { Change { before: @after, after: @before } }

// The same change, but not to any cell that differs between `was` and `now`.
fn Change.sparing<T: Equal + Copy>(self, was: [T], now: [T]) -> Change<T> {
  require was.size == @before.size and now.size == was.size

  after = List.filled_by(was.size, cell => if was[cell] == now[cell] {
    @after[cell]
  } else {
    @before[cell]
  })

  Change { before: @before, after }
}

// One stroke can change both, since a key can pick another tool in the middle of it.
pub data Step { paint: Change<Cover>, marks: Change<Farm?> }

fn Step.reversed(self) -> Step { Step { paint: @paint.reversed(), marks: @marks.reversed() } }

// A valley's paint and farms at one moment.
pub data Snapshot { covers: List<Cover>, owners: List<Farm?> }

// One tab's steps in one valley, oldest first. Undo goes back through the first `done` of them, and
// Redo on through the rest. `seen` is the map as this tab last left it or heard of it.
pub type Steps { seen: Snapshot, all: List<Step> = [], done: Size = 0 }

pub fn Steps.new(take seen: Snapshot) -> Steps { Steps { seen } }

pub fn Steps.can_undo(self) -> Bool { @done > 0 }

pub fn Steps.can_redo(self) -> Bool { @done < @all.size }

// Whatever differs from the map that was last seen is another tab's work. The steps so far give up
// those covers and farms for good.
pub fn Steps.hear(edit self, found: Snapshot) {
  if found == @seen { return }
  @all = @all.map(step => Step {
    paint: step.paint.sparing(@seen.covers, found.covers),
    marks: step.marks.sparing(@seen.owners, found.owners),
  })

  @seen = found
}

// Each of these three returns the step to save, if there's one.
pub fn Steps.record(edit self, step: Step) -> Step {
  made = @make(step)
  @all.truncate(@done)
  if @all.size == max_steps { _ = @all.remove(0) }
  @all.push(made)
  @done = @all.size
  made
}

pub fn Steps.undo(edit self) -> Step? {
  if not @can_undo() { return none }
  @done -= 1
  @make(@all[@done].reversed())
}

pub fn Steps.redo(edit self) -> Step? {
  if not @can_redo() { return none }
  @done += 1
  @make(@all[@done - 1])
}

// Returns just what the step changed. That's less than it meant to, if another tab got there first.
fn Steps.make(edit self, take step: Step) -> Step {
  made = Step {
    paint: Change { before: @seen.covers, after: step.paint.made_on(@seen.covers) },
    marks: Change { before: @seen.owners, after: step.marks.made_on(@seen.owners) },
  }

  @seen = Snapshot { covers: made.paint.after, owners: made.marks.after }
  made
}
