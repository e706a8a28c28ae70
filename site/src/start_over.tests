// Start over asks first, and Undo takes it back.
import test_tabs { css }
import ./helpers {
  cell_at, clear_valley, drawn, hold_stroke, open_with, painted_strips, save_in_another_tab,
  saved_plan, stroke,
}

with test_tabs

test "Start over asks first, so a slip and a reload lose nothing" {
  set_time_limit(120s)
  tab = open_with("Wetland")
  cell = cell_at(11, 19)
  stroke(tab, [cell])
  tab.click("Start over")
  tab.reload()
  expect drawn(tab, ".cover-wetland").has(cell)

  tab.click("Start over")
  expect tab.has_text(css("dialog"), "Heron Vale") and tab.has_text(css("dialog"), " 0.04 ha ")
  tab.click("Cancel")
  tab.reload()
  expect drawn(tab, ".cover-wetland").has(cell)

  tab.click("Start over")
  tab.click("Clear the paint")
  expect not drawn(tab, ".cover-wetland").has(cell)
  tab.click("Undo")
  expect drawn(tab, ".cover-wetland").has(cell) and tab.is_disabled("Undo")
}

test "starting over can be undone" {
  tab = open_with("Grass strip")
  stroke(tab, [61])
  clear_valley(tab)
  expect painted_strips(tab).is_empty()
  tab.click("Undo")
  expect painted_strips(tab) == [61]
}

test "starting over can still be undone after a look at another valley" {
  tab = open_with("Grass strip")
  stroke(tab, [61])
  clear_valley(tab)
  tab.type("Valley", "Otter Dale")
  tab.type("Valley", "Heron Vale")
  expect tab.is_enabled("Undo")
  tab.click("Undo")
  expect painted_strips(tab) == [61]
}

test "while Start over asks, keys do nothing to the page, and nor does saying no" {
  set_time_limit(120s)
  tab = open_with("Grass strip")
  stroke(tab, [61])
  tab.click("Trace Mill Brook")
  (plan, land) = (saved_plan(tab), drawn(tab, ".catchment"))
  tab.click("Start over")
  for key in ["ctrl+z", "1"] { tab.press(key) }

  // The focus begins on Cancel, so a second Enter is a no as well.
  tab.press(each("escape", "enter"))
  expect tab.count(css("dialog")) == 0 and saved_plan(tab) == plan
  expect tab.count(css(".catchment")) == 1 and drawn(tab, ".catchment") == land
  expect tab.attribute("Grass strip", "aria-pressed") == "true" and tab.is_disabled("Redo")
}

test "Start over clears the valley that it named, though another tab has opened a different one" {
  set_time_limit(120s)
  tab = open_with("Grass strip")
  for (name, cell) in [("Otter Dale", 70), ("Heron Vale", 61)] {
    tab.type("Valley", name)
    stroke(tab, [cell])
  }

  tab.click("Start over")
  save_in_another_tab(tab, is_heard: each(true, false), plan => plan.valley = :otter)
  expect tab.has_text(css("dialog"), "Heron Vale")
  tab.click("Clear the paint")
  expect tab.value("Valley") == "otter" and painted_strips(tab) == [70]
  tab.type("Valley", "Heron Vale")
  expect painted_strips(tab).is_empty()
  tab.click("Undo")
  expect painted_strips(tab) == [61]
}

test "Start over's question counts a stroke in progress, and what another tab paints meanwhile" {
  set_time_limit(120s)
  tab = open_with("Grass strip")
  hold_stroke(tab, [61, 63])
  tab.press_in("Start over", "enter")
  tab.pointer_up()
  expect tab.has_text(css("dialog"), " 0.12 ha ")
  save_in_another_tab(tab, plan => plan.paintings[:heron][70] = :strip)
  expect tab.has_text(css("dialog"), " 0.16 ha ")
  tab.click("Clear the paint")
  expect painted_strips(tab).is_empty() and tab.count(css("dialog")) == 0
  tab.click("Undo")
  expect painted_strips(tab) == [61, 62, 63, 70]
}
