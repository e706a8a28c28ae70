// Undo and Redo in one tab. two_tabs.tests has what they do with another tab's work.
import test_tabs
import ./helpers {
  cell_at, clear_valley, farm_land, headline, mark_block, open_farm, open_with, painted_strips,
  stroke,
}

with test_tabs

test "marking and painting are undone in order, and neither changes the other" {
  set_time_limit(120s)
  tab = open_farm()
  tab.click("Grass strip")
  stroke(tab, [61])
  mark_block(tab, "Farm 2", (1, 2), (1, 1))
  tab.click("Erase")
  stroke(tab, [61])
  tab.click("Grass strip")
  stroke(tab, [62])
  clear_valley(tab)
  states: List<(List<Size>, List<Size>)> = [
    ([], []),
    ([61], []),
    ([61], [61, 62]),
    ([], [61, 62]),
    ([62], [61, 62]),
    ([], [61, 62]),
  ]
  for state in reverse states {
    expect (painted_strips(tab), farm_land(tab, :two)) == state
    tab.press("ctrl+z")
  }

  for state in states[1..] {
    tab.press("ctrl+shift+z")
    expect (painted_strips(tab), farm_land(tab, :two)) == state
  }
}

test "each valley has its own steps to undo and redo, and a new step drops what Redo had" {
  set_time_limit(120s)
  tab = open_with("Wetland")
  stroke(tab, [cell_at(11, 19)])
  tab.click("Undo")
  tab.type("Valley", "Otter Dale")
  expect tab.is_disabled("Redo") and headline(tab) == "0.00 ha, 43,376 kg"
  stroke(tab, [cell_at(46, 16)])
  expect headline(tab) == "0.04 ha, 41,428 kg"

  tab.type("Valley", "Heron Vale")
  expect tab.is_disabled("Undo")
  tab.click("Redo")
  expect headline(tab) == "0.04 ha, 36,920 kg"
  tab.click("Undo")
  stroke(tab, [cell_at(12, 19)])
  expect tab.is_disabled("Redo")
}
