// A stroke never outlasts its button, and what it had drawn is kept.
import test_tabs { BrowserTab }
import ./helpers { cell_at, headline, open_wide, point_at, surface }

with test_tabs

// The button is still down when this returns.
fn begin_stroke(tab: BrowserTab) {
  point_at(tab, cell_at(10, 10))
  tab.pointer_down()
  point_at(tab, cell_at(14, 10))
}

// The page hears the mouse in the middle of the map, with no button down.
fn pass_over(tab: BrowserTab) { tab.fire_event(surface, "pointermove") }

test "a stroke whose release the page misses paints no further, and is one step" {
  set_time_limit(120s)
  tab = open_wide()
  begin_stroke(tab)
  if each(true, false) {
    tab.hide()
    tab.show()
  }

  pass_over(tab)
  expect headline(tab) == "0.84 ha, 38,639 kg"
  tab.press("escape")
  expect headline(tab) == "0.84 ha, 38,639 kg"
  tab.press("ctrl+z")
  expect headline(tab) == "0.00 ha, 39,014 kg" and tab.is_disabled("Undo")
}

test "a stroke is there after a look at another tab and a reload" {
  set_time_limit(120s)
  tab = open_wide()
  begin_stroke(tab)
  tab.hide()
  tab.show()
  tab.reload()
  expect headline(tab) == "0.84 ha, 38,639 kg"
}
