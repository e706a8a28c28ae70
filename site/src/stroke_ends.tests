// A stroke never outlasts its button, and what it had drawn is kept.
import test_tabs { BrowserTab, css }
import ./helpers {
  cell_at, farm_land, headline, hold_stroke, open_farm, open_wide, point_at, saved_text, stroke,
  surface,
}
import ./rules/grid { Cell }

with test_tabs

// The page hears the mouse in the middle of the map, with no button down.
fn pass_over(tab: BrowserTab) { tab.fire_event(surface, "pointermove") }

test "a stroke whose release the page misses paints no further, and is one step" {
  set_time_limit(120s)
  tab = open_wide()
  hold_stroke(tab, [cell_at(10, 10), cell_at(14, 10)])
  if each(true, false) {
    tab.hide()
    tab.show()
  }

  pass_over(tab)
  expect headline(tab) == "0.84 ha, 38,639 kg"
  tab.press("escape")
  expect headline(tab) == "0.84 ha, 38,639 kg"
  tab.press("ctrl+z")
  expect headline(tab) == "0.00 ha, 39,014 kg" and tab.is_disabled("Undo")
}

test "a stroke is there after a look at another tab and a reload" {
  set_time_limit(120s)
  tab = open_wide()
  hold_stroke(tab, [cell_at(10, 10), cell_at(14, 10)])
  tab.hide()
  tab.show()
  tab.reload()
  expect headline(tab) == "0.84 ha, 38,639 kg"
}

// What can tell the page that a stroke is over, other than a release on the map.
type Sign = tab_left | move_on_map | move_elsewhere | release_elsewhere | press_elsewhere

fn give_sign(tab: BrowserTab, sign: Sign) {
  match sign {
    :tab_left => {
      tab.hide()
      tab.show()
    }
    :move_on_map => pass_over(tab)
    :move_elsewhere => tab.fire_event(css(".lead"), "pointermove")
    :release_elsewhere => tab.fire_event(css(".lead"), "pointerup")
    :press_elsewhere => tab.fire_event(css(".lead"), "pointerdown")
  }
}

fn shown_and_saved(tab: BrowserTab) -> (Text, List<Cell>, Text?) {
  (headline(tab), farm_land(tab, :one), saved_text(tab))
}

test "with any tool, any sign that a stroke is over does just what letting go does" {
  set_time_limit(120s)
  sign = each(Sign.all)
  tab = open_farm()

  // The strokes cross the farm's edge and this paint, so that each tool has something to change.
  (from, to) = (cell_at(43, 10), cell_at(47, 10))
  stroke(tab, [from])
  for tool in ["Forest", "Erase", "Mark", "Unmark"] {
    tab.click(tool)
    before = shown_and_saved(tab)
    stroke(tab, [from, to])
    let_go = shown_and_saved(tab)
    expect let_go != before
    tab.press("ctrl+z")

    hold_stroke(tab, [from, to])
    give_sign(tab, sign)
    expect shown_and_saved(tab) == let_go
    point_at(tab, cell_at(50, 15))
    tab.pointer_up()
    expect shown_and_saved(tab) == let_go
    tab.press("ctrl+z")
    expect shown_and_saved(tab) == before
  }
}
