// Tabs share their work. Saving, Undo and Redo in one leave whatever another has done.
import random
import test_tabs { BrowserTab }
import ./helpers {
  Interruption, block, cell_at, clear_valley, drawn, farm_land, farmed_plan, first_farm, headline,
  hold_stroke, interrupt, mark_block, open_with, painted_strips, rename, save_in_another_tab,
  saved_plan, set_rates, stroke, surface,
}
import ./rules/farms { Farm }
import ./rules/grid { Cell }
import ./rules/land { Cover }

with test_tabs

const spot = cell_at(11, 19)

fn use_tool(tab: BrowserTab, tool: Str, cells: [Cell] = [spot]) {
  tab.click(tool)
  stroke(tab, cells)
}

test "two tabs paint the same map, and one can't undo the other's work" {
  set_time_limit(120s)
  (first, second) = (open_with("Grass strip"), open_with("Grass strip"))
  stroke(first, [61])
  stroke(second, [70])
  expect painted_strips(first) == [61, 70]
  first.click("Undo")
  expect painted_strips(second) == [70] and first.is_disabled("Undo")
}

test "two tabs share their farms but not their choice, and Undo leaves what the other marked" {
  set_time_limit(120s)
  (first, second) = (open_with("Trace"), open_with("Trace"))
  mark_block(first, "Farm 2", (10, 11), (22, 22))
  expect second.value("Farm") == "" and farm_land(second, :two) == block((10, 11), (22, 22))
  mark_block(second, "Farm 3", (11, 11), (22, 22))
  first.click("Undo")
  for tab in [first, second] {
    expect farm_land(tab, :two).is_empty() and farm_land(tab, :three) == [cell_at(11, 22)]
  }

  expect first.value("Farm") == "two" and second.value("Farm") == "three"
}

test "whatever comes between, Undo and Redo go through just this tab's own steps" {
  set_time_limit(120s)
  interruption = each(Interruption.all)
  tab = open_with("Grass strip")
  stroke(tab, [61])
  stroke(tab, [63])
  clear_valley(tab)
  interrupt(tab, interruption)
  presses: List<(Text, List<Cell>)> = [
    ("ctrl+z", [61, 63]),
    ("ctrl+z", [61]),
    ("ctrl+z", []),
    ("ctrl+shift+z", [61]),
  ]
  for (key, expected) in presses {
    tab.press(key)
    expect painted_strips(tab) == expected
    expect drawn(tab, ".cover-wetland").has(70) == (interruption == :their_paint)
  }
}

test "Undo and Redo leave another tab's wetland, where this one had painted and erased the same" {
  set_time_limit(120s)
  (first, second) = (open_with("Wetland"), open_with("Wetland"))
  for tool in ["Wetland", "Erase"] { use_tool(first, tool, cells: [spot, cell_at(12, 19)]) }
  use_tool(second, "Wetland")
  for (button, expected) in [
    ("Undo", "0.08 ha, 36,879 kg"), ("Undo", "0.04 ha, 36,920 kg"),
    ("Redo", "0.08 ha, 36,879 kg"), ("Redo", "0.04 ha, 36,920 kg"),
  ] {
    first.click(button)
    expect headline(first) == expected and headline(second) == expected
  }

  second.click("Undo")
  expect headline(first) == "0.00 ha, 39,014 kg"
}

test "they leave its marks too, and judge a cell's cover and its farm apart" {
  set_time_limit(120s)
  (first, second) = (open_with("Wetland"), open_with("Wetland"))
  for tab in [first, second] { tab.type("Farm", "Farm 2") }
  marked = cell_at(10, 22)
  for tool in ["Mark", "Unmark"] { use_tool(first, tool, cells: [marked]) }
  use_tool(second, "Mark", cells: [marked])
  for _ in 0..2 { first.click("Undo") }
  expect farm_land(first, :two) == [marked]

  use_tool(first, "Wetland")
  use_tool(second, "Mark")
  first.click("Undo")
  expect headline(first) == "0.00 ha, 39,014 kg" and farm_land(first, :two) == [spot, marked]
}

test "a later step on a cell that another tab has painted is undone as usual" {
  set_time_limit(120s)
  (first, second) = (open_with("Wetland"), open_with("Wetland"))
  use_tool(first, "Wetland")
  use_tool(second, "Forest")
  use_tool(first, "Pavement")
  for _ in 0..2 {
    first.click("Undo")
    expect drawn(first, ".cover-forest").has(spot)
  }
}

test "Undo leaves a cell that another tab has painted and then put back" {
  set_time_limit(120s)
  (first, second) = (open_with("Wetland"), open_with("Wetland"))
  use_tool(first, "Wetland")
  use_tool(second, "Forest")
  expect drawn(first, ".cover-forest").has(spot)
  second.click("Undo")
  first.click("Undo")
  expect headline(first) == "0.04 ha, 36,920 kg"
}

test "undoing an offer leaves the one cell of it that another tab has painted" {
  set_time_limit(120s)
  (first, second) = (open_with("Offer"), open_with("Forest"))
  mark_block(first, "Farm 1", (45, 54), (5, 17))
  first.click("Plant the offer")
  expect headline(first) == "0.20 ha, 33,087 kg"
  stroke(second, [cell_at(45, 15)])
  expect headline(second) == "0.20 ha, 33,856 kg"
  first.click("Undo")
  expect headline(first) == "0.04 ha, 38,967 kg"
  first.click("Redo")
  expect headline(first) == "0.20 ha, 33,856 kg"
}

test "undoing Start over leaves a cell that another tab has painted since" {
  set_time_limit(120s)
  (first, second) = (open_with("Wetland"), open_with("Forest"))
  stroke(first, [spot, cell_at(12, 19)])
  clear_valley(first)
  stroke(second, [spot])
  for expected in ["0.08 ha, 38,953 kg", "0.04 ha, 38,994 kg"] {
    first.click("Undo")
    expect headline(first) == expected
  }
}

// A slow model of the rule, on two fields side by side. It has four facts, which are whether each
// is wetland and then whether each is Farm 2's. A step has those that it changed, as it left them.
data ModelTab { done: List<Map<Size, Bool>> = [], undone: List<Map<Size, Bool>> = [] }
data Model { facts: List<Bool>, tabs: List<ModelTab> }

const pair: List<Cell> = [spot, spot + 1]

fn Model.set(edit self, tab: Size, step: Map<Size, Bool>) {
  edit other = @tabs[1 - tab]
  for fact, value in step {
    @facts[fact] = value
    for edit earlier in other.done { _ = earlier.swap_remove(fact) }
    for edit earlier in other.undone { _ = earlier.swap_remove(fact) }
  }
}

fn Model.stroke(edit self, tab: Size, facts: [Size], value: Bool) {
  step = Map.of(facts.filter(fact => @facts[fact] != value), fact => (fact, value))
  if step.size == 0 { return }
  @set(tab, step)
  @tabs[tab].done.push(step)
  @tabs[tab].undone.clear()
}

fn Model.undo(edit self, tab: Size) {
  step = @tabs[tab].done.pop() else return
  @set(tab, Map.of(step.keys(), fact => (fact, not step[fact])))
  @tabs[tab].undone.push(step)
}

fn Model.redo(edit self, tab: Size) {
  step = @tabs[tab].undone.pop() else return
  @set(tab, step)
  @tabs[tab].done.push(step)
}

fn facts_shown(tab: BrowserTab) -> List<Bool> {
  [drawn(tab, ".cover-wetland"), farm_land(tab, :two)].flat_map(
    cells => pair.map(cell => cells.has(cell))
  )
}

test "whatever two tabs paint, mark, undo and redo, both show what the model does" {
  set_time_limit(180s)
  var rng = random.new(each(1, 2, 3))
  tabs = [open_with("Wetland"), open_with("Wetland")]
  for tab in tabs { tab.type("Farm", "Farm 2") }
  var model = Model { facts: [false, false, false, false], tabs: [ModelTab {}, ModelTab {}] }
  var at: Size = 0
  for _ in 0..40 {
    if rng.below(3) == 0 { at = 1 - at }
    match rng.below(8) {
      0..=2 => {
        tabs[at].press("ctrl+z")
        model.undo(at)
      }
      3 => {
        tabs[at].press("ctrl+shift+z")
        model.redo(at)
      }
      else => {
        (key, first_fact, value) =
          [("4", 0, true), ("e", 0, false), ("m", 2, true), ("u", 2, false)][rng.below(4)]
        ends = [rng.below(2), rng.below(2)]
        tabs[at].press_in(surface, key)
        stroke(tabs[at], ends.map(end => pair[end]))
        model.stroke(at, ends.map(end => Size(first_fact + end)), value)
      }
    }

    for tab in tabs { expect facts_shown(tab) == model.facts }
  }
}

test "a wetland that this tab slept through stays, whatever it does on waking" {
  set_time_limit(120s)
  tab = open_with("Wetland")
  for tool in ["Wetland", "Erase"] { use_tool(tab, tool) }
  save_in_another_tab(tab, is_heard: false, plan => plan.paintings[:heron][spot] = :wetland)
  match each("nothing", "a storm", "the same paint", "another valley") {
    "a storm" => tab.click("Shower 12 mm")
    "the same paint" => use_tool(tab, "Wetland", cells: pair)
    "another valley" => for name in ["Otter Dale", "Heron Vale"] { tab.type("Valley", name) }
    else => {}
  }

  for key in ["ctrl+z", "ctrl+z", "ctrl+z", "ctrl+shift+z", "ctrl+shift+z"] {
    tab.press(key)
    expect facts_shown(tab) == [true, false, false, false]
  }
}

test "so does one that's painted under a stroke before it ends" {
  set_time_limit(120s)
  (first, second) = (open_with("Wetland"), open_with("Wetland"))
  hold_stroke(first, pair)
  stroke(second, [spot])
  first.pointer_up()
  first.click("Undo")
  expect facts_shown(first) == [true, false, false, false]
}

test "so does one that's put back in a valley that isn't open" {
  set_time_limit(120s)
  tab = open_with("Wetland")
  stroke(tab, pair)
  tab.type("Valley", "Otter Dale")
  for cover in [Cover.forest, Cover.wetland] {
    save_in_another_tab(tab, is_heard: false, plan => plan.paintings[:heron][spot] = cover)
    tab.click(if cover == :forest { "Shower 12 mm" } else { "Cloudburst 100 mm" })
  }

  tab.type("Valley", "Heron Vale")
  tab.click("Undo")
  expect facts_shown(tab) == [true, false, false, false]
}

test "a tab that slept through another's painting doesn't wipe it out" {
  tab = open_with("Grass strip")
  stroke(tab, [61])
  tab.hide()
  save_in_another_tab(tab, is_heard: false, plan => plan.paintings[:heron][70] = :strip)
  tab.show()
  stroke(tab, [80])
  expect painted_strips(tab) == [61, 70, 80]
}

test "a tab that slept through a valley's first marks doesn't wipe them out" {
  tab = open_with("Grass strip")
  save_in_another_tab(tab, is_heard: false, plan => plan.markings = farmed_plan().markings)
  if each(true, false) { stroke(tab, [61]) } else { mark_block(tab, "Farm 2", (1, 1), (1, 1)) }
  expect farm_land(tab, :one) == first_farm
}

type Save =
  | stroke
  | plant
  | offer
  | mark
  | rename
  | undo
  | redo
  | start_over
  | storm
  | rates
  | valley

fn save_here(tab: BrowserTab, save: Save) {
  match save {
    :stroke => stroke(tab, [63])
    :plant => tab.click("Plant the best place")
    :offer => for button in ["Offer", "Plant the offer"] { tab.click(button) }
    :mark => mark_block(tab, "Farm 2", (5, 5), (5, 5))
    :rename => rename(tab, "Alder Farm")
    :undo => tab.click("Undo")
    :redo => tab.click("Redo")
    :start_over => clear_valley(tab)
    :storm => tab.click("Shower 12 mm")
    :rates => set_rates(tab, [("Field soaks", 9)])
    :valley => tab.type("Valley", "Otter Dale")
  }
}

test "every way of saving makes its own change, and keeps what it hadn't heard of" {
  set_time_limit(120s)
  tab = open_with("Grass strip")
  stroke(tab, [61])
  for at, save in Save.all {
    save_in_another_tab(tab, is_heard: false, plan => {
      plan.paintings[:heron][70 + at] = :strip
      plan.markings.get_or_insert(:heron, List<Farm?>.filled(2400, none))[70 + at] = Farm.six
      plan.farm_names[(:heron, :six)] = "Theirs {at}"
      plan.rates.field.sheds = at
      plan.rates.pond_room = at
    })

    was = saved_plan(tab)
    save_here(tab, save)
    now = saved_plan(tab)
    expect now != was and now.paintings[:heron][70 + at] == :strip
    expect now.markings[:heron][70 + at] == Farm.six and now.name_of(:heron, :six) == "Theirs {at}"
    expect now.rates.field.sheds == at and now.rates.pond_room == at
  }
}
