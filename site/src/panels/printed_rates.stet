// The rates behind a handout's figures. They show only on paper.
import ../rules/land { Rates }
import ../rules/rate_names { RateName, edited_rates }
import ../workspace

live edited = edited_rates(workspace.rates)

// This goes at the top, so that the first sheet says it even if the list is on the next.
pub view RatesNote() {
  <span class="rates-note">
    if @edited.is_empty() { "Usual rates" } else { "Edited rates, listed below" }
  </span>
}

pub view PrintedRates() {
  if @edited.is_empty() { return }
  <section class="printed-rates">
    <h2>"Edited rates"</h2>
    <ul>
      for at, name in @edited key at { <li>{describe(name, workspace.rates)}</li> }
    </ul>
  </section>
}

fn describe(name: RateName, rates: Rates) -> Text {
  (label, unit): (Text, Str) = match name {
    :land(cover, treatment) => ("{cover.label} {treatment.label}", treatment.unit)
    :pond_room => ("Room left in ponds", "%")
    :pond_traps => ("Soil that a full pond traps", "%")
  }

  (value, usual) = (name.value_in(rates).with_commas(), name.value_in(Rates {}).with_commas())
  if unit == "%" {
    "{label}: {value}% (usually {usual}%)"
  } else {
    "{label}: {value} {unit} (usually {usual})"
  }
}
