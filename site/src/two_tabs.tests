// Undo and Redo leave whatever another tab has painted or marked since.
import test_tabs { BrowserTab }
import ./helpers { cell_at, drawn, farm_land, headline, open_with, stroke }
import ./rules/grid

with test_tabs

const spot = cell_at(11, 19)

fn use_tool(tab: BrowserTab, tool: Str, cells: [grid.Cell] = [spot]) {
  tab.click(tool)
  stroke(tab, cells)
}

test "Undo and Redo leave another tab's wetland, where this one had painted and erased the same" {
  set_time_limit(120s)
  (first, second) = (open_with("Wetland"), open_with("Wetland"))
  for tool in ["Wetland", "Erase"] { use_tool(first, tool, cells: [spot, cell_at(12, 19)]) }
  use_tool(second, "Wetland")
  for (button, expected) in [
    ("Undo", "0.08 ha, 36,879 kg"), ("Undo", "0.04 ha, 36,920 kg"),
    ("Redo", "0.08 ha, 36,879 kg"), ("Redo", "0.04 ha, 36,920 kg"),
  ] {
    first.click(button)
    expect headline(first) == expected and headline(second) == expected
  }

  second.click("Undo")
  expect headline(first) == "0.00 ha, 39,014 kg"
}

test "they leave its marks too, and judge a cell's cover and its farm apart" {
  set_time_limit(120s)
  (first, second) = (open_with("Wetland"), open_with("Wetland"))
  for tab in [first, second] { tab.type("Farm", "Farm 2") }
  marked = cell_at(10, 22)
  for tool in ["Mark", "Unmark"] { use_tool(first, tool, cells: [marked]) }
  use_tool(second, "Mark", cells: [marked])
  for _ in 0..2 { first.click("Undo") }
  expect farm_land(first, :two) == [marked]

  use_tool(first, "Wetland")
  use_tool(second, "Mark")
  first.click("Undo")
  expect headline(first) == "0.00 ha, 39,014 kg" and farm_land(first, :two) == [spot, marked]
}

test "a later step on a cell that another tab has painted is undone as usual" {
  set_time_limit(120s)
  (first, second) = (open_with("Wetland"), open_with("Wetland"))
  use_tool(first, "Wetland")
  use_tool(second, "Forest")
  use_tool(first, "Pavement")
  for _ in 0..2 {
    first.click("Undo")
    expect drawn(first, ".cover-forest").has(spot)
  }
}

test "Undo leaves a cell that another tab has painted and then put back" {
  set_time_limit(120s)
  (first, second) = (open_with("Wetland"), open_with("Wetland"))
  use_tool(first, "Wetland")
  use_tool(second, "Forest")
  expect drawn(first, ".cover-forest").has(spot)
  second.click("Undo")
  first.click("Undo")
  expect headline(first) == "0.04 ha, 36,920 kg"
}
