import test_tabs { css, open_blank_tab, open_tab, role }
import ./helpers {
  cell_at, clear_valley, drawn, open_plan, open_saved, open_with, painted_strips,
  save_in_another_tab, set_rates, stroke,
}
import ./valley/valley { map_grid }

with test_tabs

test "the paint, the storm and the rates outlast a reload" {
  tab = open_with("Grass strip")
  stroke(tab, [61, 62])
  tab.click("Shower 12 mm")
  set_rates(tab, [("Wetland holds", 250)])
  figures = tab.texts(css(".gauges td"))
  tab.reload()
  expect painted_strips(tab) == [61, 62] and tab.texts(css(".gauges td")) == figures
  tab.click("Rates")
  expect tab.value("Wetland holds") == "250"
}

test "each valley keeps its own paint, and neither Undo nor an outline crosses to another" {
  tab = open_with("Grass strip")
  stroke(tab, [61])
  tab.click("Trace Mill Brook")
  ponds = drawn(tab, ".ponds")
  tab.type("Valley", "Otter Dale")
  expect drawn(tab, ".ponds") != ponds and painted_strips(tab).is_empty()
  expect tab.is_disabled("Undo") and tab.count(css(".catchment")) == 0
  stroke(tab, [70])
  tab.type("Valley", "Heron Vale")
  expect painted_strips(tab) == [61]
}

test "starting over can still be undone after a look at another valley" {
  tab = open_with("Grass strip")
  stroke(tab, [61])
  clear_valley(tab)
  tab.type("Valley", "Otter Dale")
  tab.type("Valley", "Heron Vale")
  expect tab.is_enabled("Undo")
  tab.click("Undo")
  expect painted_strips(tab) == [61]
}

test "Start over asks first, so a slip and a reload lose nothing" {
  set_time_limit(120s)
  tab = open_with("Wetland")
  cell = cell_at(11, 19)
  stroke(tab, [cell])
  tab.click("Start over")
  tab.reload()
  expect drawn(tab, ".cover-wetland").has(cell)

  tab.click("Start over")
  expect tab.has_text(css("dialog"), "Heron Vale") and tab.has_text(css("dialog"), " 0.04 ha ")
  tab.click("Cancel")
  tab.reload()
  expect drawn(tab, ".cover-wetland").has(cell)

  tab.click("Start over")
  tab.click("Clear the paint")
  expect not drawn(tab, ".cover-wetland").has(cell)
  tab.click("Undo")
  expect drawn(tab, ".cover-wetland").has(cell) and tab.is_disabled("Undo")
}

test "two tabs paint the same map, and one can't undo the other's work" {
  set_time_limit(120s)
  (first, second) = (open_with("Grass strip"), open_with("Grass strip"))
  stroke(first, [61])
  stroke(second, [70])
  expect painted_strips(first) == [61, 70]
  first.click("Undo")
  expect painted_strips(second) == [70] and first.is_disabled("Undo")
}

test "a tab that slept through another's painting doesn't wipe it out" {
  tab = open_with("Grass strip")
  stroke(tab, [61])
  tab.hide()
  save_in_another_tab(tab, is_heard: false, plan => plan.paintings[:heron][70] = :strip)
  tab.show()
  stroke(tab, [80])
  expect painted_strips(tab) == [61, 70, 80]
}

test "a saved map of the wrong size is reported, and the page still works" {
  tab = open_saved(`{"paintings":[["heron",["forest"]]]}`)
  expect tab.has_text(role(:alert), "couldn't be read")
  tab.click("Plant the best place")
  expect tab.is_enabled("Start over") and tab.count(css(".alert")) == 0
}

test "whatever a saved map has under its ponds, only its land counts as repainted" {
  name = each(ValleyName.all)
  var plan = Plan { valley: name }
  plan.paintings[name] = List.filled(2400, Cover.strip)
  tab = open_plan(plan)
  sites = Valley.numbered(name.number).basin.sites
  expect painted_strips(tab) == map_grid.cells().filter(cell => not sites[cell].place.is_pond())
  clear_valley(tab)
  expect tab.texts(css(".headline .big"))[2] == "0.00 ha" and tab.is_disabled("Start over")
}

test "painting goes on when the browser can't save" {
  tab = open_tab("/")
  tab.set_storage_full(true)
  tab.click("Plant the best place")
  tab.click("Plant the worst place")
  expect tab.texts(css(".headline .big"))[2] == "0.08 ha"
}
