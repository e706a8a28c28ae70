// How a stroke ends. It never outlasts its button, and what it drew is kept unless it's canceled.
import test_tabs { BrowserTab, css }
import ./helpers {
  Interruption, cell_at, drawn, farm_land, headline, hold_stroke, interrupt, mark_block, open_farm,
  open_wide, open_with, painted_strips, point_at, saved_plan, saved_text, stroke, surface,
}
import ./rules/grid { Cell }

with test_tabs

// The page hears the mouse in the middle of the map, with no button down.
fn pass_over(tab: BrowserTab) { tab.fire_event(surface, "pointermove") }

test "a stroke whose release the page misses paints no further, and is one step" {
  set_time_limit(120s)
  tab = open_wide()
  hold_stroke(tab, [cell_at(10, 10), cell_at(14, 10)])
  if each(true, false) {
    tab.hide()
    tab.show()
  }

  pass_over(tab)
  expect headline(tab) == "0.84 ha, 38,639 kg"
  tab.press("escape")
  expect headline(tab) == "0.84 ha, 38,639 kg"
  tab.press("ctrl+z")
  expect headline(tab) == "0.00 ha, 39,014 kg" and tab.is_disabled("Undo")
}

test "a stroke is there after a look at another tab and a reload" {
  set_time_limit(120s)
  tab = open_wide()
  hold_stroke(tab, [cell_at(10, 10), cell_at(14, 10)])
  tab.hide()
  tab.show()
  tab.reload()
  expect headline(tab) == "0.84 ha, 38,639 kg"
}

// What can tell the page that a stroke is over, other than a release on the map.
type Sign = tab_left | move_on_map | move_elsewhere | release_elsewhere | press_elsewhere

fn give_sign(tab: BrowserTab, sign: Sign) {
  match sign {
    :tab_left => {
      tab.hide()
      tab.show()
    }
    :move_on_map => pass_over(tab)
    :move_elsewhere => tab.fire_event(css(".lead"), "pointermove")
    :release_elsewhere => tab.fire_event(css(".lead"), "pointerup")
    :press_elsewhere => tab.fire_event(css(".lead"), "pointerdown")
  }
}

fn shown_and_saved(tab: BrowserTab) -> (Text, List<Cell>, Text?) {
  (headline(tab), farm_land(tab, :one), saved_text(tab))
}

test "with any tool, any sign that a stroke is over does just what letting go does" {
  set_time_limit(120s)
  sign = each(Sign.all)
  tab = open_farm()

  // The strokes cross the farm's edge and this paint, so that each tool has something to change.
  (from, to) = (cell_at(43, 10), cell_at(47, 10))
  stroke(tab, [from])
  for tool in ["Forest", "Erase", "Mark", "Unmark"] {
    tab.click(tool)
    before = shown_and_saved(tab)
    stroke(tab, [from, to])
    let_go = shown_and_saved(tab)
    expect let_go != before
    tab.press("ctrl+z")

    hold_stroke(tab, [from, to])
    give_sign(tab, sign)
    expect shown_and_saved(tab) == let_go
    point_at(tab, cell_at(50, 15))
    tab.pointer_up()
    expect shown_and_saved(tab) == let_go
    tab.press("ctrl+z")
    expect shown_and_saved(tab) == before
  }
}

test "whatever comes in the middle of a stroke, what it has painted is kept as one step" {
  set_time_limit(120s)
  interruption = each(Interruption.all)
  tab = open_with("Pavement")
  stroke(tab, [200])
  tab.click("Undo")
  tab.click("Grass strip")
  hold_stroke(tab, [61, 63])
  interrupt(tab, interruption)
  tab.pointer_up()
  expect painted_strips(tab) == [61, 62, 63]
  expect saved_plan(tab).paintings.keys() == [:heron]
  tab.click("Undo")
  expect painted_strips(tab).is_empty()
  expect drawn(tab, ".cover-wetland").has(70) == (interruption == :their_paint)
}

test "whatever comes in the middle of marking, that's kept as one step too" {
  set_time_limit(120s)
  interruption = each(Interruption.all)
  tab = open_with("Grass strip")
  stroke(tab, [200])
  mark_block(tab, "Farm 2", (1, 1), (1, 1))
  hold_stroke(tab, [62, 64])
  interrupt(tab, interruption)
  tab.pointer_up()
  expect farm_land(tab, :two) == [61, 62, 63, 64] and saved_plan(tab).markings.keys() == [:heron]
  tab.click("Undo")
  expect farm_land(tab, :two) == [61] and painted_strips(tab) == [200]
  expect drawn(tab, ".cover-wetland").has(70) == (interruption == :their_paint)
}

test "a stroke that's canceled by a key stays canceled while the button is down" {
  tab = open_with("Grass strip")
  stroke(tab, [200])
  hold_stroke(tab, [61, 62])
  expect painted_strips(tab) == [61, 62, 200]
  tab.press(each("escape", "ctrl+z"))
  point_at(tab, 66)
  tab.pointer_up()
  expect painted_strips(tab) == [200]
}

test "a second finger is ignored, and an interrupted touch paints nothing" {
  tab = open_with("Grass strip")
  tab.finger_down(surface, 1.5, 1.5)
  tab.finger_down(surface, 30.5, 30.5, finger: 2)
  tab.finger_move(surface, 35.5, 30.5, finger: 2)
  tab.finger_up(finger: 2)
  tab.finger_move(surface, 5.5, 1.5)
  expect painted_strips(tab) == [61, 62, 63, 64, 65]
  tab.cancel_touch()
  expect painted_strips(tab).is_empty() and tab.is_disabled("Undo")
}
