// The parts of the page that show only on paper: the key to the covers, and the rates behind the
// figures. styles/handout.css lays out the rest.
import ./rules/land { Cover, Rates }
import ./rules/rate_names { RateName, edited_rates }
import ./workspace

// On screen, the tools' swatches are the key.
pub view CoverKey() {
  <ul class="keys covers" aria-label="Key to the covers">
    for cover in Cover.all {
      <li><Swatch class="cover-{cover.name}"/>{cover.label}</li>
    }
    <li><Swatch class="ponds"/>"Pond"</li>
  </ul>
}

// Two cells by two, drawn with the map's own styles and textures.
view Swatch(...rect) {
  <svg viewBox="0 0 2 2" aria-hidden="true"><rect width="2" height="2" .../></svg>
}

live edited = edited_rates(workspace.rates)

// This goes at the top, so that the first sheet says it even if the list is on the next.
pub view RatesNote() {
  <span class="rates-note">
    if @edited.is_empty() { "Usual rates" } else { "Edited rates, listed below" }
  </span>
}

pub view PrintedRates() {
  if @edited.is_empty() { return }
  <section class="printed-rates">
    <h2>"Edited rates"</h2>
    <ul>
      for at, name in @edited key at { <li>{describe(name, workspace.rates)}</li> }
    </ul>
  </section>
}

fn describe(name: RateName, rates: Rates) -> Text {
  (label, unit) = (name.label(), name.unit())
  (value, usual) = (name.value_in(rates).with_commas(), name.value_in(Rates {}).with_commas())
  if unit == "%" {
    "{label}: {value}% (usually {usual}%)"
  } else {
    "{label}: {value} {unit} (usually {usual})"
  }
}
