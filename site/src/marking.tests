// Choosing a farm, and marking its land.
import test_tabs { BrowserTab, css }
import ./helpers {
  block, cell_at, drawn, farm_land, first_farm, first_valley, hold_stroke, mark_block, open_farm,
  open_with, painted_strips, point_at, save_in_another_tab, stroke, surface,
}
import ./rules/farms { Farm }

with test_tabs

fn results(tab: BrowserTab) -> List<Text> {
  tab.texts(css(".headline dd, .gauges td, .account dd"))
}

test "Mark takes a neighbor's cells and skips ponds, and changes no total or gauge" {
  set_time_limit(120s)
  tab = open_with("All the rain")
  was = results(tab)
  expect Farm.all.all(farm => farm_land(tab, farm).is_empty())
  mark_block(tab, "Farm 1", (45, 54), (5, 17))
  expect farm_land(tab, :one) == first_farm
  mark_block(tab, "Farm 2", (40, 45), (5, 13))
  expect farm_land(tab, :two) == block((40, 45), (5, 13)) and farm_land(tab, :one).size == 121
  mark_block(tab, "Farm 3", (44, 50), (31, 36))
  expect farm_land(tab, :three).size == 26
  expect not farm_land(tab, :three).any(cell => first_valley.basin.drainage.is_pond(cell))
  expect results(tab) == was and tab.is_disabled("Start over")

  expect drawn(tab, ".boundary.chosen") == farm_land(tab, :three) and tab.count(css(".faint")) == 5
  tab.type("Farm", "Whole valley")
  expect tab.count(css(".chosen")) == 0 and tab.count(css(".faint")) == 6
}

test "Unmark frees only the chosen farm's cells, and both tools work by the keys and the brushes" {
  set_time_limit(120s)
  tab = open_farm()
  tab.type("Farm", "Farm 2")
  tab.click("Unmark")
  stroke(tab, [cell_at(45, 10)])
  expect farm_land(tab, :one) == first_farm and tab.is_disabled("Undo")

  tab.click("Three cells wide")
  point_at(tab, cell_at(44, 10))
  tab.focus(surface)
  for key in ["m", "enter", "right", "u", "space"] { tab.press(key) }
  expect farm_land(tab, :two) == block((43, 43), (9, 11))
  expect farm_land(tab, :one) == first_farm.filter(cell => not block((45, 45), (9, 11)).has(cell))
}

test "a stroke that marks and then paints is one step, and Escape cancels all of it" {
  set_time_limit(120s)
  tab = open_farm()
  tab.type("Farm", "Farm 2")
  tab.click("Mark")
  hold_stroke(tab, [61])
  tab.press("5")
  point_at(tab, 62)
  expect farm_land(tab, :two) == [61] and painted_strips(tab) == [61, 62]
  if each(true, false) {
    tab.press("escape")
    tab.pointer_up()
  } else {
    tab.pointer_up()
    tab.click("Undo")
  }

  expect farm_land(tab, :two).is_empty() and painted_strips(tab).is_empty()
  expect tab.is_disabled("Undo")
}

test "any tab's change of valley goes back to the whole valley, where Mark does nothing" {
  set_time_limit(120s)
  tab = open_farm()
  tab.click("Mark")
  if each(true, false) {
    tab.type("Valley", "Otter Dale")
  } else {
    save_in_another_tab(tab, plan => plan.valley = :otter)
  }

  expect tab.value("Farm") == "" and tab.is_disabled("Mark") and tab.is_disabled("Unmark")
  stroke(tab, [61])
  expect Farm.all.all(farm => farm_land(tab, farm).is_empty()) and tab.is_disabled("Undo")
  for key in ["5", "m"] { tab.press(key) }
  expect tab.attribute("Grass strip", "aria-pressed") == "true"
  tab.type("Valley", "Heron Vale")
  expect tab.value("Farm") == "" and farm_land(tab, :one) == first_farm
}
