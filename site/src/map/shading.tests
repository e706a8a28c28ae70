import test_tabs { BrowserTab, css, open_tab }
import ../helpers { cell_at, drawn, first_valley, open_with, outcome, stroke }
import ../rules/samples { for_water }
import ../rules/wetlands { wetland_gains }

with test_tabs

fn is_shaded_by(tab: BrowserTab, amounts: [Int], floors: [Int]) -> Bool {
  every band, floor in floors {
    drawn(tab, ".band-{band}") == map_grid.cells().filter(cell => amounts[cell] >= floor)
  }
}

// What leaves each cell of land, less what comes to it.
fn growth(flows: [Flow], measure: Measure) -> List<Int> {
  map_grid.cells().map(cell => {
    (inflow, out) = (flows[cell].inflow, flows[cell].out)
    if first_valley.basin.drainage.is_pond(cell) { return 0 }
    out.of(measure) - inflow.overland.of(measure) - inflow.stream.of(measure)
  })
}

test "runoff and soil loss are shaded as the legend says, and follow the paint" {
  tab = open_with("Pavement")
  stroke(tab, [50])
  flows = outcome(cells: [50], cover: :pavement).flows
  tab.click("Runoff")
  expect tab.texts(css(".legend li"))[1..] == ["500 L", "1.0 m³", "2.0 m³", "5.0 m³", "10 m³"]
  expect is_shaded_by(tab, growth(flows, :water), [500, 1000, 2000, 5000, 10_000])
  marsh = drawn(tab, ".cover-wetland")
  expect not drawn(tab, ".band-0").any(cell => marsh.has(cell))
  tab.click("Soil loss")
  expect growth(flows, :soil).all(grams => grams < 100_000)
  expect tab.texts(css(".legend li"))[1..] == ["2.0 kg", "5.0 kg", "10 kg", "20 kg", "50 kg"]
  expect is_shaded_by(tab, growth(flows, :soil), [2000, 5000, 10_000, 20_000, 50_000])
}

test "a wetland's value is shaded for whichever is to be kept back" {
  tab = open_tab("/")
  tab.click("Wetland value")
  tab.click("Keep back water")
  gains = wetland_gains(first_valley.basin, first_valley.start, for_water)

  expect tab.texts(css(".legend li"))[1..] == ["5.0 m³", "10 m³", "20 m³", "50 m³", "100 m³"]
  expect is_shaded_by(tab, gains, [5000, 10_000, 20_000, 50_000, 100_000])
}

test "what changed is the painted cell and the path downstream of it" {
  tab = open_with("Pavement")
  tab.click("What changed")
  expect drawn(tab, ".affected").is_empty()
  painted = cell_at(50, 8)
  stroke(tab, [painted])
  expect drawn(tab, ".repainted") == [painted]
  expect drawn(tab, ".affected") == first_valley.basin.drainage.path_from(painted).sorted()
}
