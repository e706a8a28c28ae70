// Nothing that a person has made is lost, whatever else happens in this tab or in another.
import json
import test_tabs { BrowserTab, css }
import ./helpers {
  clear_valley, drawn, farm_land, hold_stroke, mark_block, open_with, painted_strips, rename,
  save_in_another_tab, saved_plan, set_rates, stroke,
}
import ./plan { Plan }
import ./rules/farms { Farm }
import ./rules/grid { Cell }

with test_tabs

type Interruption = storm | valley | redo | their_storm | their_rates | their_valley | their_paint

// Each needs no pointer, and ends in the valley that it began in. Their paint is a wetland.
fn interrupt(tab: BrowserTab, interruption: Interruption) {
  match interruption {
    :storm => tab.press_in("Shower 12 mm", "enter")
    :valley => for name in ["Otter Dale", "Heron Vale"] { tab.type("Valley", name) }
    :redo => tab.press("ctrl+shift+z")
    :their_storm => save_in_another_tab(tab, plan => plan.storm = :cloudburst)
    :their_rates => save_in_another_tab(tab, plan => plan.rates.pond_room += 1)
    :their_valley => {
      save_in_another_tab(tab, plan => plan.valley = :otter)
      save_in_another_tab(tab, plan => plan.valley = :heron)
    }
    :their_paint => save_in_another_tab(tab, plan => plan.paintings[:heron][70] = :wetland)
  }
}

test "whatever comes between, Undo and Redo go through just this tab's own steps" {
  set_time_limit(120s)
  interruption = each(Interruption.all)
  tab = open_with("Grass strip")
  stroke(tab, [61])
  stroke(tab, [63])
  clear_valley(tab)
  interrupt(tab, interruption)
  presses: List<(Text, List<Cell>)> = [
    ("ctrl+z", [61, 63]),
    ("ctrl+z", [61]),
    ("ctrl+z", []),
    ("ctrl+shift+z", [61]),
  ]
  for (key, expected) in presses {
    tab.press(key)
    expect painted_strips(tab) == expected
    expect drawn(tab, ".cover-wetland").has(70) == (interruption == :their_paint)
  }
}

test "whatever comes in the middle of a stroke, what it has painted is kept as one step" {
  set_time_limit(120s)
  interruption = each(Interruption.all)
  tab = open_with("Pavement")
  stroke(tab, [200])
  tab.click("Undo")
  tab.click("Grass strip")
  hold_stroke(tab, [61, 63])
  interrupt(tab, interruption)
  tab.pointer_up()
  expect painted_strips(tab) == [61, 62, 63]
  expect saved_plan(tab).paintings.keys() == [:heron]
  tab.click("Undo")
  expect painted_strips(tab).is_empty()
  expect drawn(tab, ".cover-wetland").has(70) == (interruption == :their_paint)
}

test "whatever comes in the middle of marking, that's kept as one step too" {
  set_time_limit(120s)
  interruption = each(Interruption.all)
  tab = open_with("Grass strip")
  stroke(tab, [200])
  mark_block(tab, "Farm 2", (1, 1), (1, 1))
  hold_stroke(tab, [62, 64])
  interrupt(tab, interruption)
  tab.pointer_up()
  expect farm_land(tab, :two) == [61, 62, 63, 64] and saved_plan(tab).markings.keys() == [:heron]
  tab.click("Undo")
  expect farm_land(tab, :two) == [61] and painted_strips(tab) == [200]
  expect drawn(tab, ".cover-wetland").has(70) == (interruption == :their_paint)
}

test "whatever comes after Show, a strip's outline stays on its land until the valley changes" {
  set_time_limit(120s)
  interruption = each(Interruption.all)
  tab = open_with("Trace")
  tab.click("Strips")
  tab.click("Show the land that feeds strip 1")
  land = drawn(tab, ".catchment")
  tab.click("Plant strip 1")
  interrupt(tab, interruption)
  if interruption is :valley | :their_valley {
    expect tab.count(css(".catchment")) == 0
  } else {
    expect drawn(tab, ".catchment") == land
  }
}

test "while Start over asks, keys do nothing to the page, and nor does saying no" {
  set_time_limit(120s)
  tab = open_with("Grass strip")
  stroke(tab, [61])
  tab.click("Trace Mill Brook")
  (plan, land) = (saved_plan(tab), drawn(tab, ".catchment"))
  tab.click("Start over")
  for key in ["ctrl+z", "1"] { tab.press(key) }

  // The focus begins on Cancel, so a second Enter is a no as well.
  tab.press(each("escape", "enter"))
  expect tab.count(css("dialog")) == 0 and saved_plan(tab) == plan
  expect tab.count(css(".catchment")) == 1 and drawn(tab, ".catchment") == land
  expect tab.attribute("Grass strip", "aria-pressed") == "true" and tab.is_disabled("Redo")
}

test "Start over clears the valley that it named, though another tab has opened a different one" {
  set_time_limit(120s)
  tab = open_with("Grass strip")
  for (name, cell) in [("Otter Dale", 70), ("Heron Vale", 61)] {
    tab.type("Valley", name)
    stroke(tab, [cell])
  }

  tab.click("Start over")
  save_in_another_tab(tab, is_heard: each(true, false), plan => plan.valley = :otter)
  expect tab.has_text(css("dialog"), "Heron Vale")
  tab.click("Clear the paint")
  expect tab.value("Valley") == "otter" and painted_strips(tab) == [70]
  tab.type("Valley", "Heron Vale")
  expect painted_strips(tab).is_empty()
  tab.click("Undo")
  expect painted_strips(tab) == [61]
}

test "Start over's question counts a stroke in progress, and what another tab paints meanwhile" {
  set_time_limit(120s)
  tab = open_with("Grass strip")
  hold_stroke(tab, [61, 63])
  tab.press_in("Start over", "enter")
  tab.pointer_up()
  expect tab.has_text(css("dialog"), " 0.12 ha ")
  save_in_another_tab(tab, plan => plan.paintings[:heron][70] = :strip)
  expect tab.has_text(css("dialog"), " 0.16 ha ")
  tab.click("Clear the paint")
  expect painted_strips(tab).is_empty() and tab.count(css("dialog")) == 0
  tab.click("Undo")
  expect painted_strips(tab) == [61, 62, 63, 70]
}

type Save =
  | stroke
  | plant
  | offer
  | mark
  | rename
  | undo
  | redo
  | start_over
  | storm
  | rates
  | valley

fn save_here(tab: BrowserTab, save: Save) {
  match save {
    :stroke => stroke(tab, [63])
    :plant => tab.click("Plant the best place")
    :offer => for button in ["Offer", "Plant the offer"] { tab.click(button) }
    :mark => mark_block(tab, "Farm 2", (5, 5), (5, 5))
    :rename => rename(tab, "Alder Farm")
    :undo => tab.click("Undo")
    :redo => tab.click("Redo")
    :start_over => clear_valley(tab)
    :storm => tab.click("Shower 12 mm")
    :rates => set_rates(tab, [("Field soaks", 9)])
    :valley => tab.type("Valley", "Otter Dale")
  }
}

test "every way of saving makes its own change, and keeps what it hadn't heard of" {
  set_time_limit(120s)
  tab = open_with("Grass strip")
  stroke(tab, [61])
  for at, save in Save.all {
    save_in_another_tab(tab, is_heard: false, plan => {
      plan.paintings[:heron][70 + at] = :strip
      plan.markings.get_or_insert(:heron, List<Farm?>.filled(2400, none))[70 + at] = Farm.six
      plan.farm_names[(:heron, :six)] = "Theirs {at}"
      plan.rates.field.sheds = at
      plan.rates.pond_room = at
    })

    was = saved_plan(tab)
    save_here(tab, save)
    now = saved_plan(tab)
    expect now != was and now.paintings[:heron][70 + at] == :strip
    expect now.markings[:heron][70 + at] == Farm.six and now.name_of(:heron, :six) == "Theirs {at}"
    expect now.rates.field.sheds == at and now.rates.pond_room == at
  }
}
