// Every change to a valley's map goes through here, as a step that this tab can undo and redo.
import ./plan { ValleyName }
import ./rules/steps { Step, Steps }
import ./workspace

var steps = Map<ValleyName, Steps>()

pub live can_undo = @steps.get(workspace.valley_name) is some(own) and own.can_undo()
pub live can_redo = @steps.get(workspace.valley_name) is some(own) and own.can_redo()

pub fn record(name: ValleyName, step: Step) {
  if step.is_empty() { return }
  catch_up(name)
  made = @steps[name].record(step)
  workspace.save_step(name, made)
}

pub fn undo() {
  name = workspace.valley_name
  catch_up(name)
  if @steps[name].undo() is some(made) { workspace.save_step(name, made) }
}

pub fn redo() {
  name = workspace.valley_name
  catch_up(name)
  if @steps[name].redo() is some(made) { workspace.save_step(name, made) }
}

pub fn hear_other_tab() {
  for name in @steps.keys() { @steps[name].hear(workspace.map_of(name)) }
}

// A tab that was asleep hasn't heard what another has saved, so each step begins with this.
fn catch_up(name: ValleyName) {
  workspace.read_again()
  found = workspace.map_of(name)
  @steps.get_or_insert(name, Steps(found)).hear(found)
}
