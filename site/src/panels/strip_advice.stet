// The best places for a new grass strip.
import ../figures { area_text, share_text }
import ../results
import ../rules/tracing { land_filtered }
import ../viewing
import ../workspace
import ./advice { AimPicker, Choice, NoAdvice, Scope }

pub view StripAdvice() {
  live leaving = results.finished.totals.leaving.of(viewing.aim)

  <header><h2>"Where would a strip help most?"</h2><AimPicker/></header>
  if viewing.best_strips.first() is some(best) {
    <p>
      "Turning the fields on these banks to grass would keep the most {viewing.aim.name} from leaving the map."
    </p>
    <ol class="choices strips" tabindex="-1">
      for at, strip in viewing.best_strips key at {
        filtered = land_filtered(workspace.valley.basin, strip.cells).is_inside.count(it => it)
        <Choice
          mark="{at + 1}"
          name="strip {at + 1}"
          detail="({share_text(strip.kept, @leaving)}) for {area_text(strip.cells.size)}, filters {area_text(filtered)}"
          kept={strip.kept}
          most={best.kept}
          on.show={viewing.trace_from(:strip(strip.cells))}
          on.plant={workspace.plant(strip.cells, :strip)}
        />
      }
    </ol>
    <small>"Each figure is for that strip alone. Plant one, and the rest are ranked again."</small>
    <Scope/>
  } else {
    <NoAdvice fields="field on a bank" planted="strip"/>
  }
}
