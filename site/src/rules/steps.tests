test "Undo leaves a cell that someone else has painted or marked since, even one of its own" {
  var steps = Steps(Snapshot { covers: [:field, :field, :field], owners: [none, none, none] })
  _ = steps.record(Step {
    covers: Change { before: [:field, :field, :field], after: [:strip, :strip, :field] },
    owners: Change { before: [none, none, none], after: [Farm.two, Farm.two, none] },
  })

  undoing = steps.undo() else panic("there's a step")
  expect undoing.covers.made_on([:strip, :forest, :wetland]) == [:field, :forest, :wetland]
  expect undoing.owners.made_on([Farm.two, Farm.three, Farm.six]) == [none, Farm.three, Farm.six]
  expect steps.undo() is none and steps.can_redo()
}

test "Undo goes back 200 steps, and no further" {
  var steps = Steps(Snapshot { covers: [:field], owners: [none] })
  step = Step {
    covers: Change { before: [:field], after: [:strip] },
    owners: Change { before: [none], after: [none] },
  }

  for _ in 0..201 { _ = steps.record(step) }
  for _ in 0..200 { expect steps.undo() is not none }
  expect steps.undo() is none and not steps.can_undo()
}
