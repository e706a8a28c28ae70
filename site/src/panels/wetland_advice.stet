// The same small wetland in three places, which shows why its position matters.
import ../figures { area_text }
import ../rules/runoff { cell_meters }
import ../viewing
import ../workspace
import ./advice { AimPicker, Choice, NoAdvice, Scope }

pub view WetlandAdvice() {
  live sizes = workspace.valley.basin.drainage.catchment_sizes()

  <header><h2>"One wetland, in three places"</h2><AimPicker/></header>
  if viewing.wetland_spots is [best, typical, _] {
    <p class="verdict">{verdict(best.kept, typical.kept, viewing.aim.name)}</p>
    <ol class="choices wetlands" tabindex="-1">
      for spot in viewing.wetland_spots {
        <Choice
          mark={spot.standing.mark}
          name="the {spot.standing.name} place"
          detail="{spot.standing.name}, fed by {area_text(@sizes[spot.cell])}"
          kept={spot.kept}
          most={best.kept}
          on.show={viewing.trace_from(:cell(spot.cell))}
          on.plant={workspace.plant([spot.cell], :wetland)}
        />
      }
    </ol>
    <p>
      "Each gives up the same {cell_meters} by {cell_meters} m of field. But a wetland can only work on the water that reaches it, so press Show to see whose that is."
    </p>
    <Scope/>
  } else {
    <NoAdvice fields="field" planted="wetland"/>
  }
}

fn verdict(best: Int, typical: Int, aim: Str) -> Text {
  opening = "In the best place, a wetland keeps back"
  if typical <= 0 {
    "{opening} some {aim}, but in a typical field it keeps none."
  } else if best >= 2 * typical {
    "{opening} {(best / typical).with_commas()} times as much {aim} as in a typical field."
  } else {
    "{opening} less than twice as much {aim} as in a typical field."
  }
}
