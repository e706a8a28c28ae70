// A double click or tap that closes a dialog does nothing to the page behind it.
import test_tabs { BrowserTab, css, wait }
import ./helpers {
  cell_at, farm_land, first_farm, headline, open_farm, open_wide, point_at, stroke,
}

with test_tabs

// Clicks wherever the pointer is.
fn click_twice(tab: BrowserTab, gap: Duration = 150ms) {
  tab.pointer_down()
  tab.pointer_up()
  wait(gap)
  tab.pointer_down()
  tab.pointer_up()
}

fn ask_to_start_over() -> BrowserTab {
  tab = open_wide()
  stroke(tab, [cell_at(5, 5)])
  tab.click("Start over")
  tab
}

test "a double click on Cancel paints nothing" {
  set_time_limit(120s)
  tab = ask_to_start_over()
  tab.hover("Cancel")
  click_twice(tab, gap: each(80ms, 300ms))
  expect headline(tab) == "0.36 ha, 38,494 kg"
  tab.reload()
  expect headline(tab) == "0.36 ha, 38,494 kg"
}

test "a double click on Clear the paint leaves the map clear, and one Undo brings the paint back" {
  set_time_limit(120s)
  tab = ask_to_start_over()
  tab.hover("Clear the paint")
  click_twice(tab)
  expect headline(tab) == "0.00 ha, 39,014 kg"
  tab.click("Undo")
  expect headline(tab) == "0.36 ha, 38,494 kg"
}

test "a double click on Save the name marks nothing" {
  set_time_limit(120s)
  tab = open_farm()
  tab.resize(1400, 900)
  for button in ["Three cells wide", "Mark", "Rename"] { tab.click(button) }
  tab.type("Name", "Alder Farm")
  tab.hover("Save the name")
  click_twice(tab)
  expect tab.has_text(css(".farm h2"), "Alder Farm") and farm_land(tab, :one) == first_farm
}

test "a double click on the map outside Help closes it, and paints nothing" {
  set_time_limit(120s)
  tab = open_wide()
  tab.click("Help")
  tab.point_at(css("dialog"), -150.0, 400.0)
  click_twice(tab)
  expect tab.count(css("dialog")) == 0 and headline(tab) == "0.00 ha, 39,014 kg"
}

test "a press paints as usual a second after a dialog closes, or straight away elsewhere" {
  set_time_limit(120s)
  tab = ask_to_start_over()
  tab.click("Cancel")
  if each(true, false) {
    wait(1s)
    stroke(tab, [cell_at(45, 21)])
    expect headline(tab) == "0.72 ha, 33,214 kg"
  } else {
    stroke(tab, [cell_at(11, 19)])
    expect headline(tab).starts_with("0.72 ha")
  }
}

test "with no dialog, a double click paints, as one step" {
  set_time_limit(120s)
  tab = open_wide()
  point_at(tab, cell_at(11, 19))
  click_twice(tab)
  expect headline(tab).starts_with("0.36 ha")
  tab.click("Undo")
  expect headline(tab) == "0.00 ha, 39,014 kg" and tab.is_disabled("Undo")
}
