// Changes to a map's covers and owners, which can be made or taken back while other changes stay.
import ./farms { Farm }
import ./land { Cover }

const max_steps = 200

// A change to one thing that each cell has, such as its cover.
pub data Change<T> { before: List<T>, after: List<T> } where before.size == after.size

// The map may have changed since this was worked out, as it does when another tab paints or marks.
pub fn Change.made_on<T: Equal + Copy>(self, cells: [T]) -> List<T> {
  require cells.size == @before.size
  claim result.size == cells.size
  claim every cell, found in cells { found != @before[cell] or result[cell] == @after[cell] }

  // It never wipes out work that it didn't know of.
  claim every cell, found in cells { found == @before[cell] or result[cell] == found }

  List.filled_by(cells.size, cell => {
    if cells[cell] == @before[cell] { @after[cell] } else { cells[cell] }
  })
}

pub fn Change.is_empty<T: Equal>(self) -> Bool { @after == @before }

fn Change.reversed<T: Copy>(self) -> Change<T> {
  claim identical(result.before, @after) and identical(result.after, @before)

  Change { before: @after, after: @before }
}

// The same change, but not to any cell that differs between `was` and `now`.
fn Change.sparing<T: Equal + Copy>(self, was: [T], now: [T]) -> Change<T> {
  require was.size == @before.size and now.size == was.size

  after = List.filled_by(was.size, cell => if was[cell] == now[cell] {
    @after[cell]
  } else {
    @before[cell]
  })

  Change { before: @before, after }
}

// It leaves each cell that differs between `was` and `now`, and does to the rest what `whole` does.
spec fn Change.is_rest_of<T: Equal>(self, whole: Change<T>, was: [T], now: [T]) -> Bool {
  every cell in 0..was.size {
    if was.get(cell) == now.get(cell) {
      @before.get(cell) == whole.before.get(cell) and @after.get(cell) == whole.after.get(cell)
    } else {
      @after.get(cell) == @before.get(cell)
    }
  }
}

// A valley's map at one moment: each cell's cover, and the farm that owns it, if any.
pub data Snapshot { covers: List<Cover>, owners: List<Farm?> }

// One stroke can change both, since a key can pick another tool in the middle of it.
pub data Step { covers: Change<Cover>, owners: Change<Farm?> }

pub fn Step.between(take from: Snapshot, take to: Snapshot) -> Step {
  Step {
    covers: Change { before: from.covers, after: to.covers },
    owners: Change { before: from.owners, after: to.owners },
  }
}

pub fn Step.made_on(self, map: Snapshot) -> Snapshot {
  Snapshot { covers: @covers.made_on(map.covers), owners: @owners.made_on(map.owners) }
}

pub fn Step.is_empty(self) -> Bool { @covers.is_empty() and @owners.is_empty() }

fn Step.reversed(self) -> Step {
  Step { covers: @covers.reversed(), owners: @owners.reversed() }
}

fn Step.fits(self, map: Snapshot) -> Bool {
  @covers.before.size == map.covers.size and @owners.before.size == map.owners.size
}

spec fn Step.leads(self, from: Snapshot, to: Snapshot) -> Bool {
  @covers.before == from.covers
    and @covers.after == to.covers
    and @owners.before == from.owners
    and @owners.after == to.owners
}

// One tab's steps in one valley, oldest first. Undo goes back through the first `done` of them, and
// Redo on through the rest. `seen` is the map as this tab last left it or heard of it.
pub type Steps { seen: Snapshot, all: List<Step> = [], done: Size = 0 }
  claim @done <= @all.size <= max_steps
  claim every step in @all { step.fits(@seen) }

pub fn Steps.new(take seen: Snapshot) -> Steps { Steps { seen } }

pub fn Steps.can_undo(self) -> Bool { @done > 0 }

pub fn Steps.can_redo(self) -> Bool { @done < @all.size }

// Whatever differs from the map that was last seen is another tab's work. The steps so far give up
// those covers and owners for good.
pub fn Steps.hear(edit self, found: Snapshot) {
  require found.covers.size == @seen.covers.size and found.owners.size == @seen.owners.size
  claim @seen == found and @done == old @done and @all.size == old @all.size
  claim every at, step in @all {
    step.covers.is_rest_of((old @all)[at].covers, old @seen.covers, found.covers)
      and step.owners.is_rest_of((old @all)[at].owners, old @seen.owners, found.owners)
  }

  if found == @seen { return }
  @all = @all.map(step => Step {
    covers: step.covers.sparing(@seen.covers, found.covers),
    owners: step.owners.sparing(@seen.owners, found.owners),
  })

  @seen = found
}

// Each of these three returns the step to save, if there's one.
pub fn Steps.record(edit self, step: Step) -> Step {
  require step.fits(@seen)
  claim result.leads(old @seen, @seen)
  claim @seen.covers == step.covers.made_on(old @seen.covers)
  claim @seen.owners == step.owners.made_on(old @seen.owners)

  // The steps before it get back nothing that they've given up.
  claim @done == @all.size and @done == min(old @done + 1, max_steps) and @all.last() == result
  claim every back in 1..@done { @all[@done - 1 - back] == (old @all)[old @done - back] }

  made = @apply(step)
  @all.truncate(@done)
  if @all.size == max_steps { _ = @all.remove(0) }
  @all.push(made)
  @done = @all.size
  made
}

pub fn Steps.undo(edit self) -> Step? {
  claim (result is none) == (old @done == 0) and @all == old @all
  claim if result is some(made) {
    @done == old @done - 1
      and made.leads(old @seen, @seen)
      and @seen.covers == @all[@done].covers.reversed().made_on(old @seen.covers)
      and @seen.owners == @all[@done].owners.reversed().made_on(old @seen.owners)
  }

  if not @can_undo() { return none }
  @done -= 1
  @apply(@all[@done].reversed())
}

pub fn Steps.redo(edit self) -> Step? {
  claim (result is none) == (old @done == @all.size) and @all == old @all
  claim if result is some(made) {
    @done == old @done + 1
      and made.leads(old @seen, @seen)
      and @seen.covers == @all[old @done].covers.made_on(old @seen.covers)
      and @seen.owners == @all[old @done].owners.made_on(old @seen.owners)
  }

  if not @can_redo() { return none }
  @done += 1
  @apply(@all[@done - 1])
}

// Returns just what the step changed. That's less than it meant to, if another tab got there first.
fn Steps.apply(edit self, take step: Step) -> Step {
  require step.fits(@seen)

  was = @seen
  @seen = step.made_on(was)
  Step.between(was, @seen)
}

spec fn Steps.having_heard(self, found: Snapshot) -> Steps {
  require found.covers.size == @seen.covers.size and found.owners.size == @seen.owners.size

  var steps = self
  steps.hear(found)
  steps
}

spec fn Steps.having_pressed(self, is_undo: Bool) -> Steps {
  var steps = self
  if is_undo { _ = steps.undo() } else { _ = steps.redo() }
  steps
}

// The map after any presses of Undo, which are true, and of Redo.
spec fn Steps.map_after(self, presses: [Bool]) -> Snapshot {
  claim every cell: Size {
    if (every step in @all { step.covers.before.get(cell) == step.covers.after.get(cell) }) {
      result.covers.get(cell) == @seen.covers.get(cell)
    }
  }

  claim every cell: Size {
    if (every step in @all { step.owners.before.get(cell) == step.owners.after.get(cell) }) {
      result.owners.get(cell) == @seen.owners.get(cell)
    }
  }

  is_undo = presses.first() else return @seen
  @having_pressed(is_undo).map_after(presses[1..])
}

// Another tab changes the map to `theirs` and then to `later`, which may put it all back. No
// presses of Undo and Redo then touch a cover or an owner that it changed.
pub proof fn their_work_stays(
  steps: Steps,
  theirs: Snapshot,
  later: Snapshot,
  presses: [Bool],
  cell: Size,
) {
  require theirs.covers.size == steps.seen.covers.size and later.covers.size == theirs.covers.size
  require theirs.owners.size == steps.seen.owners.size and later.owners.size == theirs.owners.size

  spec left = steps.having_heard(theirs).having_heard(later).map_after(presses)
  claim if theirs.covers.get(cell) != steps.seen.covers.get(cell) {
    left.covers.get(cell) == later.covers.get(cell)
  }

  claim if theirs.owners.get(cell) != steps.seen.owners.get(cell) {
    left.owners.get(cell) == later.owners.get(cell)
  }
}
