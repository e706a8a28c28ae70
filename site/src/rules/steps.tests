test "Undo leaves a cell that someone else has painted since, even one of its own" {
  var steps = Steps()
  steps.record(Step { before: [:field, :field, :field], after: [:strip, :strip, :field] })
  undoing = steps.undo() else panic("there's a step")
  expect undoing.made_on([:strip, :forest, :wetland]) == [:field, :forest, :wetland]
  expect steps.undo() is none and steps.can_redo()
}

test "Undo goes back 200 steps, and no further" {
  var steps = Steps()
  for _ in 0..201 { steps.record(Step { before: [:field], after: [:strip] }) }
  for _ in 0..200 { expect steps.undo() is not none }
  expect steps.undo() is none and not steps.can_undo()
}
