// Saving work, and opening it again.
import json
import test_tabs { css, open_tab, role }
import ./helpers {
  clear_valley, drawn, farm_land, first_valley, open_plan, open_saved, open_with, painted_strips,
  set_rates, stroke,
}

with test_tabs

test "the paint, the storm and the rates outlast a reload" {
  tab = open_with("Grass strip")
  stroke(tab, [61, 62])
  tab.click("Shower 12 mm")
  set_rates(tab, [("Wetland holds", 250)])
  figures = tab.texts(css(".gauges td"))
  tab.reload()
  expect painted_strips(tab) == [61, 62] and tab.texts(css(".gauges td")) == figures
  tab.click("Rates")
  expect tab.value("Wetland holds") == "250"
}

test "each valley keeps its own paint, and neither Undo nor an outline crosses to another" {
  tab = open_with("Grass strip")
  stroke(tab, [61])
  tab.click("Trace Mill Brook")
  ponds = drawn(tab, ".ponds")
  tab.type("Valley", "Otter Dale")
  expect drawn(tab, ".ponds") != ponds and painted_strips(tab).is_empty()
  expect tab.is_disabled("Undo") and tab.count(css(".catchment")) == 0
  stroke(tab, [70])
  tab.type("Valley", "Heron Vale")
  expect painted_strips(tab) == [61]
}

test "a saved map of the wrong size is reported, and the page still works" {
  tab = open_saved(`{"paintings":[["heron",["forest"]]]}`)
  expect tab.has_text(role(:alert), "couldn't be read")
  tab.click("Plant the best place")
  expect tab.is_enabled("Start over") and tab.count(css(".alert")) == 0
}

test "whatever a saved map has under its ponds, only its land counts as repainted" {
  name = each(ValleyName.all)
  var plan = Plan { valley: name }
  plan.paintings[name] = List.filled(2400, Cover.strip)
  tab = open_plan(plan)
  sites = Valley.numbered(name.number).basin.sites
  expect painted_strips(tab) == map_grid.cells().filter(cell => not sites[cell].place.is_pond())
  clear_valley(tab)
  expect tab.texts(css(".headline .big"))[2] == "0.00 ha" and tab.is_disabled("Start over")
}

test "painting goes on when the browser can't save" {
  tab = open_tab("/")
  tab.set_storage_full(true)
  tab.click("Plant the best place")
  tab.click("Plant the worst place")
  expect tab.texts(css(".headline .big"))[2] == "0.08 ha"
}

test "work that was saved before there were farms still opens" {
  painting = json.encode(first_valley.basin.plant(first_valley.start, [61], :strip))
  tab = open_saved(`{"valley":"heron","storm":"shower","paintings":[["heron",` + painting + `]]}`)
  expect painted_strips(tab) == [61] and tab.count(css(".alert")) == 0
  expect tab.attribute("Shower 12 mm", "aria-pressed") == "true"
  expect Farm.all.all(farm => farm_land(tab, farm).is_empty())
}

test "whatever a saved map says of its ponds, they're nobody's" {
  var plan = Plan {}
  plan.markings[:heron] = List<Farm?>.filled(2400, Farm.six)
  expect farm_land(open_plan(plan), :six)
    == map_grid.cells().filter(cell => not first_valley.basin.drainage.is_pond(cell))
}
