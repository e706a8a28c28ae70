// The chosen farm's own figures. They're outside the panels, so that any handout has them.
import ../draft
import ../figures { amount_text, cells_text }
import ../results
import ../rules/farms { Farm, Kept, kept_by_paint, land_of, shed_on }
import ../workspace
import ./load_line { LoadLine }

pub view FarmFigures(farm: Farm) {
  live is_own = land_of(draft.owners, farm)
  live kept = kept_by_paint(
    workspace.valley.basin, draft.covers, workspace.valley.start, @is_own, workspace.rates,
    workspace.storm,
  )

  <section class="sheet panel farm" aria-label="The farm's figures">
    <header>
      <h2>{workspace.name_of(farm)}</h2>
      <b class="area">{cells_text(@is_own.count(it => it))}</b>
    </header>
    <dl class="facts ledger">
      <LoadLine label="Its cells shed" load={shed_on(@is_own, results.now.flows)}/>
      <LoadLine label="At the start" load={shed_on(@is_own, results.was.flows)}/>
    </dl>
    <p>
      <b class="kept">"Its paint {effect_text(@kept)}."</b>
      <small>
        " That's judged by what leaves the map, with all other paint as it is, so different farms' figures needn't add up."
      </small>
    </p>
  </section>
}

// Paint can help with one and do harm with the other, as paving a field does.
fn effect_text(kept: Kept) -> Text {
  soil = "{amount_text(kept.soil.abs(), :soil)} of soil"
  water = "{amount_text(kept.water.abs(), :water)} of water"
  if kept.soil == 0 and kept.water == 0 {
    "keeps back nothing"
  } else if kept.soil >= 0 and kept.water >= 0 {
    "keeps back {soil} and {water}"
  } else if kept.soil <= 0 and kept.water <= 0 {
    "adds {soil} and {water}"
  } else if kept.soil > 0 {
    "keeps back {soil}, but adds {water}"
  } else {
    "keeps back {water}, but adds {soil}"
  }
}
