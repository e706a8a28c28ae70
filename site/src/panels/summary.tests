import test_tabs { css, open_tab }
import ../helpers { first_valley, open_with, outcome, pinned, stroke }

with test_tabs

fn comparison(was: Load, now: Load, measure: Measure) -> Text {
  (before, after) = (was.of(measure), now.of(measure))
  change = if before == after { "" } else { " {change_text(before, after)}" }
  "{amount_text(after, measure)}{change} was {amount_text(before, measure)}"
}

test "a wetland on one brook lowers its gauge and the mouth's, and no other" {
  tab = open_with("Wetland")
  tab.click("Steady rain 25 mm")
  brook = first_valley.gauges[1].cell
  stroke(tab, [brook])
  (was, now) = (outcome(storm: :steady_rain), outcome(cells: [brook], storm: :steady_rain))
  rows = tab.texts(css(".gauges tbody tr"))
  expect rows == first_valley.gauges.map(gauge => {
    (before, after) = (was.flows[gauge.cell].out, now.flows[gauge.cell].out)
    "{gauge.letter} {gauge.name} {comparison(before, after, :soil)} {comparison(before, after, :water)}"
  })

  expect rows.map(row => row.contains("↓")) == [false, true, false, true]

  (from, to) = (was.totals.leaving, now.totals.leaving)
  expect tab.texts(css(".headline dd")) == [
    amount_text(to.soil, :soil), change_text(from.soil, to.soil),
    amount_text(to.water, :water), change_text(from.water, to.water),
    "0.04 ha", "<0.1% of the map",
  ]
}

test "paving fields is marked as better for soil and worse for water" {
  tab = open_with("Pavement")
  stroke(tab, [50, 350])
  expect tab.count(css(".headline .soil + dd .better")) == 1
  expect tab.count(css(".headline .water + dd .worse")) == 1
}

test "each gauge's pin stands on its cell" {
  tab = open_tab("/")
  for gauge in first_valley.gauges { expect pinned(tab, gauge.letter) == gauge.cell }
}
