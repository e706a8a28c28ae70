// A double click or tap that closes a dialog does nothing to the page behind it.
import test_tabs { BrowserTab, css, wait }
import ./helpers {
  cell_at, farm_land, first_farm, headline, open_farm, open_wide, point_at, saved_text, stroke,
}

with test_tabs

// Clicks wherever the pointer is.
fn click_twice(tab: BrowserTab, gap: Duration = 150ms) {
  tab.pointer_down()
  tab.pointer_up()
  wait(gap)
  tab.pointer_down()
  tab.pointer_up()
}

fn ask_to_start_over() -> BrowserTab {
  tab = open_wide()
  stroke(tab, [cell_at(5, 5)])
  tab.click("Start over")
  tab
}

test "a double click on Cancel paints nothing" {
  set_time_limit(120s)
  tab = ask_to_start_over()
  tab.hover("Cancel")
  click_twice(tab, gap: each(80ms, 300ms))
  expect headline(tab) == "0.36 ha, 38,494 kg"
  tab.reload()
  expect headline(tab) == "0.36 ha, 38,494 kg"
}

test "a double click on Clear the paint leaves the map clear, and one Undo brings the paint back" {
  set_time_limit(120s)
  tab = ask_to_start_over()
  tab.hover("Clear the paint")
  click_twice(tab)
  expect headline(tab) == "0.00 ha, 39,014 kg"
  tab.click("Undo")
  expect headline(tab) == "0.36 ha, 38,494 kg"
}

test "a double click on Save the name marks nothing" {
  set_time_limit(120s)
  tab = open_farm()
  tab.resize(1400, 900)
  for button in ["Three cells wide", "Mark", "Rename"] { tab.click(button) }
  tab.type("Name", "Alder Farm")
  tab.hover("Save the name")
  click_twice(tab)
  expect tab.has_text(css(".farm h2"), "Alder Farm") and farm_land(tab, :one) == first_farm
}

test "a double click on the map outside Help closes it, and paints nothing" {
  set_time_limit(120s)
  tab = open_wide()
  tab.click("Help")
  tab.point_at(css("dialog"), -150.0, 400.0)
  click_twice(tab)
  expect tab.count(css("dialog")) == 0 and headline(tab) == "0.00 ha, 39,014 kg"
}

test "a press paints as usual a second after a dialog closes, or straight away elsewhere" {
  set_time_limit(120s)
  tab = ask_to_start_over()
  tab.click("Cancel")
  if each(true, false) {
    wait(1s)
    stroke(tab, [cell_at(45, 21)])
    expect headline(tab) == "0.72 ha, 33,214 kg"
  } else {
    stroke(tab, [cell_at(11, 19)])
    expect headline(tab).starts_with("0.72 ha")
  }
}

test "with no dialog, a double click paints, as one step" {
  set_time_limit(120s)
  tab = open_wide()
  point_at(tab, cell_at(11, 19))
  click_twice(tab)
  expect headline(tab).starts_with("0.36 ha")
  tab.click("Undo")
  expect headline(tab) == "0.00 ha, 39,014 kg" and tab.is_disabled("Undo")
}

// Every way that a press closes a dialog: what opens it, and then the button that's pressed. With
// no button, the press is outside the dialog and over the third of these.
const closings: List<(Text, Text?, Text?)> = [
  ("Start over", "Cancel", none),
  ("Start over", "Clear the paint", none),
  ("Rename", "Cancel", none),
  ("Rename", "Save the name", none),
  ("Rates", "Cancel", none),
  ("Rates", "Apply", none),
  ("Help", "Close", none),
  ("Rename", none, "Forest"),
  ("Rename", none, "Valley"),
  ("Rename", none, "Help"),
]

// Presses this point of the window, whatever is there.
fn press_at(tab: BrowserTab, x: F64, y: F64, is_touch: Bool) {
  top = css(if tab.count(css("dialog")) > 0 { "dialog" } else { "body" })
  box = tab.bounding_box(top)
  if is_touch {
    tab.finger_down(top, x - box.x, y - box.y)
    tab.finger_up()
  } else {
    tab.point_at(top, x - box.x, y - box.y)
    tab.pointer_down()
    tab.pointer_up()
  }
}

// All that a press could change: what's shown, what's saved, and what has the focus.
fn state_of(tab: BrowserTab) -> (Text, Text?, List<Text>) {
  (tab.screen(), saved_text(tab), tab.texts(css(":focus")))
}

test "however a press closes a dialog, a second one there changes nothing at all" {
  set_time_limit(120s)
  (width, height, is_touch) = each((1400, 900, false), (1400, 900, true), (390, 800, true))
  tab = open_farm()
  tab.resize(width, height)
  for at, (opener, button, behind) in closings {
    stroke(tab, [cell_at(at, 1)])
    tab.focus(opener)
    under = behind.map(label => tab.bounding_box(label))
    tab.press("enter")

    // On a phone, a long dialog has to be scrolled to its buttons.
    if button is some(label) { tab.focus(label) }
    box = under else tab.bounding_box(button else panic("something is pressed"))
    (x, y) = (box.x + box.width / 2.0, box.y + box.height / 2.0)
    press_at(tab, x, y, is_touch)
    expect tab.count(css("dialog")) == 0
    closed = state_of(tab)

    // A hand doesn't come down twice on the same pixel.
    wait(300ms)
    press_at(tab, x + 9.0, y + 9.0, is_touch)
    expect state_of(tab) == closed
    wait(1s)
  }
}
