// What the page tests share.
import json
import test_tabs { BrowserTab, css, open_blank_tab, open_tab }
import ./figures { cells_text }
import ./map/shapes { cells_inside }
import ./plan { Plan }
import ./rules/farms { Farm }
import ./rules/grid { Cell }
import ./rules/land { Cover, Rates, Storm }
import ./rules/routing { Outcome, route }
import ./rules/runoff { Measure }
import ./valley/valley { Valley, map_grid }

// The cells that one of the map's shapes covers.
pub fn drawn(tab: BrowserTab, selector: Str) -> List<Cell> {
  cells_inside(
    map_grid,
    tab.attribute(css(".map {selector}"), "d") else panic("a shape has a path"),
  )
}

// The valleys start with no strips, so these are just what a test has painted.
pub fn painted_strips(tab: BrowserTab) -> List<Cell> { drawn(tab, ".cover-strip") }

// The cells of one of the strips that the advice lists, counting from 1.
pub fn strip_plot(tab: BrowserTab, rank: Int) -> List<Cell> {
  drawn(tab, ".plot[data-rank='{rank}']")
}

// The cells that the dotted line from an outline runs through.
pub fn way_onward(tab: BrowserTab) -> List<Cell> {
  points = tab.attribute(css(".onward"), "points") else panic("something is outlined")
  points.split_text(", ").list().map(point => {
    place = point.words().list().map(it => it.replace(".50", "").to_int() else panic("a middle"))
    cell_at(place[0], place[1])
  })
}

// The cell under the pin that has this label.
pub fn pinned(tab: BrowserTab, label: Str) -> Cell {
  place = ["cx", "cy"].map(name => {
    middle =
      tab.attribute(css(".pin[data-label='{label}'] .foot"), name) else panic("there's such a pin")
    middle.cut('.').0.to_int() else panic("that's a number")
  })

  cell_at(place[0], place[1])
}

// The valley that the page opens with.
pub const first_valley = Valley.numbered(2)

// What the rules say of that valley once some cells are painted, worked out apart from the page.
pub fn outcome(
  cells: [Cell] = [],
  cover: Cover = :wetland,
  storm: Storm = :thunderstorm,
  rates: Rates = Rates {},
) -> Outcome {
  var covers = copy first_valley.start
  for cell in cells { covers[cell] = cover }
  route(first_valley.basin, covers, rates, storm)
}

pub const surface = css(".surface")

pub fn cell_at(column: Size, row: Size) -> Cell { row * 60 + column }

pub fn point_at(tab: BrowserTab, cell: Cell) {
  tab.point_at(surface, F64(cell % 60) + 0.5, F64(cell / 60) + 0.5)
}

// Presses on the first cell, and drags through the others. The button stays down.
pub fn hold_stroke(tab: BrowserTab, cells: [Cell]) {
  point_at(tab, cells[0])
  tab.pointer_down()
  for cell in cells[1..] { point_at(tab, cell) }
}

// Does the same, and lets go.
pub fn stroke(tab: BrowserTab, cells: [Cell]) {
  hold_stroke(tab, cells)
  tab.pointer_up()
}

// Opens Rates, fills in the fields that have these labels, and presses Apply.
pub fn set_rates(tab: BrowserTab, rates: [(Str, Int)]) {
  tab.click("Rates")
  for (label, rate) in rates { tab.type(label, "{rate}") }
  tab.click("Apply")
}

pub fn ask_for_offer(tab: BrowserTab, cells: Int, planting: Str) {
  tab.click("Offer")
  tab.type("What to plant", planting)
  tab.type("Land to spare", "Spare {cells_text(cells)}")
}

pub fn clear_valley(tab: BrowserTab) {
  tab.click("Start over")
  tab.click("Clear the paint")
}

// Opens the page, and picks up a tool with the finest brush.
pub fn open_with(tool: Str) -> BrowserTab {
  tab = open_tab("/")
  tab.click("One cell")
  tab.click(tool)
  tab
}

// Opens the page as it first is, in a window where a dialog's buttons lie over the map.
pub fn open_wide() -> BrowserTab {
  tab = open_tab("/")
  tab.resize(1400, 900)
  tab
}

// The soil and the water that leave.
pub fn leaving_shown(tab: BrowserTab) -> Text { tab.texts(css(".headline .big"))[..2].join(", ") }

// The area that's repainted, and the soil that leaves.
pub fn headline(tab: BrowserTab) -> Text {
  figures = tab.texts(css(".headline .big"))
  "{figures[2]}, {figures[0]}"
}

const storage_key = "watershed"

// Opens the page in a browser that has this saved, which needn't be a plan that can be read.
pub fn open_saved(text: Str) -> BrowserTab {
  tab = open_blank_tab()
  tab.store(:local, storage_key, text)
  tab.visit("/")
  tab
}

pub fn open_plan(plan: Plan) -> BrowserTab { open_saved(json.encode(plan)) }

pub fn saved_text(tab: BrowserTab) -> Text? { tab.stored(:local, storage_key) }

pub fn saved_plan(tab: BrowserTab) -> Plan {
  json.decode<Plan>(saved_text(tab) else panic("something has been saved"))
}

// With `is_heard: false` this tab isn't told, as when it's asleep.
pub fn save_in_another_tab(tab: BrowserTab, change: fn(edit Plan), is_heard: Bool = true) {
  var plan = if saved_text(tab) is none { Plan {} } else { saved_plan(tab) }
  change(edit plan)
  tab.store(:local, storage_key, json.encode(plan), is_heard: is_heard)
}

// The cells of a rectangle. Both ends of each range are in it.
pub fn block(columns: (Size, Size), rows: (Size, Size)) -> List<Cell> {
  map_grid.cells()
    .filter(cell => columns.0 <= cell % 60 <= columns.1 and rows.0 <= cell / 60 <= rows.1)
}

pub const first_farm = block((45, 54), (5, 17))

// Heron Vale at the start, with those cells marked for Farm 1.
pub fn farmed_plan() -> Plan {
  var plan = Plan {}
  plan.markings[:heron] =
    map_grid.cells().map(cell => if first_farm.has(cell) { some(Farm.one) } else { none })
  plan
}

// Opens that plan, with Farm 1 chosen and the finest brush.
pub fn open_farm() -> BrowserTab {
  tab = open_plan(farmed_plan())
  tab.click("One cell")
  tab.type("Farm", "Farm 1")
  tab
}

// Chooses a farm and marks a rectangle for it, in one stroke of the finest brush.
pub fn mark_block(tab: BrowserTab, farm: Str, columns: (Size, Size), rows: (Size, Size)) {
  tab.type("Farm", farm)
  tab.click("Mark")
  var turns = List<Cell>()
  for row in rows.0..=rows.1 {
    ends: List<Cell> = [cell_at(columns.0, row), cell_at(columns.1, row)]
    turns.append(if row % 2 == 0 { ends } else { ends.reversed() })
  }

  stroke(tab, turns)
}

// Renames the chosen farm.
pub fn rename(tab: BrowserTab, name: Str) {
  tab.click("Rename")
  tab.type("Name", name)
  tab.click("Save the name")
}

// The cells inside a farm's boundary on the map.
pub fn farm_land(tab: BrowserTab, farm: Farm) -> List<Cell> {
  drawn(tab, ".boundary[data-farm='{farm.name}']")
}

// The length of one of the panels' bars, in percent.
pub fn bar_length(tab: BrowserTab, selector: Str) -> F64 {
  style = tab.attribute(css(selector), "style") else panic("a bar has a width")
  style.cut('%').0.replace("width:", "").trim().to_float() else panic("that's a number")
}

// The liters or grams that leave the map, from the one panel that doesn't round them.
pub fn exactly_leaving(tab: BrowserTab, measure: Measure) -> Int {
  tab.click("All the rain")
  number_in(tab.texts(css(".account dd"))[if measure == :water { 2 } else { 4 }])
}

// Reads a figure such as "1,200 L".
pub fn number_in(figure: Str) -> Int {
  figure.cut(' ').0.replace(",", "").to_int() else panic("it starts with a number")
}

// Those of the selectors whose contents are too wide for them.
pub fn overflowing(tab: BrowserTab, selectors: [Str]) -> List<Str> {
  selectors.filter(selector => tab.overflows_horizontally(css(selector)))
}

// What can happen in this tab or another, in the middle of something else.
pub type Interruption =
  | storm
  | valley
  | redo
  | their_storm
  | their_rates
  | their_valley
  | their_paint

// Each needs no pointer, and ends in the valley that it began in. Their paint is a wetland.
pub fn interrupt(tab: BrowserTab, interruption: Interruption) {
  match interruption {
    :storm => tab.press_in("Shower 12 mm", "enter")
    :valley => for name in ["Otter Dale", "Heron Vale"] { tab.type("Valley", name) }
    :redo => tab.press("ctrl+shift+z")
    :their_storm => save_in_another_tab(tab, plan => plan.storm = :cloudburst)
    :their_rates => save_in_another_tab(tab, plan => plan.rates.pond_room += 1)
    :their_valley => {
      save_in_another_tab(tab, plan => plan.valley = :otter)
      save_in_another_tab(tab, plan => plan.valley = :heron)
    }
    :their_paint => save_in_another_tab(tab, plan => plan.paintings[:heron][70] = :wetland)
  }
}
