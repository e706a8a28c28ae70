// The button that clears a valley's paint, and the question that it asks first.
import widgets/dialog
import ./draft
import ./figures { area_text }
import ./plan { ValleyName }
import ./workspace

pub view StartOver() {
  var asked_about: ValleyName? = none
  live repainted = @asked_about.map(name => workspace.repainted_in(name))

  // If another tab paints meanwhile, this asks again with the new area.
  task ask {
    run while @asked_about is some(name) and @repainted is some(cells)

    is_sure = await dialog.confirm(
      "Start {name.label} over?",
      detail: "This clears the {area_text(cells)} that's repainted there. Undo can bring it back, until the page is reloaded.",
      accept: "Clear the paint",
      is_destructive: true,
    )
    if is_sure { workspace.start_over(name) }
    @asked_about = none
  }

  <button
    class="ghost"
    disabled={draft.covers == workspace.valley.start}
    on.click={
      draft.keep()
      @asked_about = workspace.valley_name
    }
  >
    "Start over"
  </button>
}
