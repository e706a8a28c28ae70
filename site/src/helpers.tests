// What the page tests share.
import json
import test_tabs { BrowserTab, css, open_blank_tab, open_tab }
import ./map/shapes { cells_inside }
import ./plan { Plan }
import ./rules/grid { Cell }
import ./rules/land { Cover, Rates, Storm }
import ./rules/routing { Outcome, route }
import ./valley/valley { Valley, map_grid }

// The cells that one of the map's shapes covers.
pub fn drawn(tab: BrowserTab, selector: Str) -> List<Cell> {
  cells_inside(
    map_grid,
    tab.attribute(css(".map {selector}"), "d") else panic("a shape has a path"),
  )
}

// The cells that the dotted line from an outline runs through.
pub fn way_onward(tab: BrowserTab) -> List<Cell> {
  points = tab.attribute(css(".onward"), "points") else panic("something is outlined")
  points.split_text(", ").list().map(point => {
    place = point.words().list().map(it => it.replace(".50", "").to_int() else panic("a middle"))
    cell_at(place[0], place[1])
  })
}

// The cell under the pin that has this label.
pub fn pinned(tab: BrowserTab, label: Str) -> Cell {
  place = ["cx", "cy"].map(name => {
    middle =
      tab.attribute(css(".pin[data-label='{label}'] .foot"), name) else panic("there's such a pin")
    middle.cut('.').0.to_int() else panic("that's a number")
  })

  cell_at(place[0], place[1])
}

// The valley that the page opens with.
pub const first_valley = Valley.numbered(2)

// What the rules say of that valley once some cells are painted, worked out apart from the page.
pub fn outcome(
  cells: [Cell] = [],
  cover: Cover = :wetland,
  storm: Storm = :thunderstorm,
  rates: Rates = Rates {},
) -> Outcome {
  var covers = copy first_valley.start
  for cell in cells { covers[cell] = cover }
  route(first_valley.basin, covers, rates, storm)
}

pub const surface = css(".surface")

pub fn cell_at(column: Size, row: Size) -> Cell { row * 60 + column }

pub fn point_at(tab: BrowserTab, cell: Cell) {
  tab.point_at(surface, F64(cell % 60) + 0.5, F64(cell / 60) + 0.5)
}

// Presses on the first cell, drags through the others, and lets go.
pub fn stroke(tab: BrowserTab, cells: [Cell]) {
  point_at(tab, cells[0])
  tab.pointer_down()
  for cell in cells[1..] { point_at(tab, cell) }
  tab.pointer_up()
}

pub fn clear_valley(tab: BrowserTab) {
  tab.click("Start over")
  tab.click("Clear the paint")
}

// Opens the page, and picks up a tool with the finest brush.
pub fn open_with(tool: Str) -> BrowserTab {
  tab = open_tab("/")
  tab.click("One cell")
  tab.click(tool)
  tab
}

// Opens the page in a browser that has this saved.
pub fn open_plan(plan: Plan) -> BrowserTab {
  tab = open_blank_tab()
  tab.store(:local, "watershed", json.encode(plan))
  tab.visit("/")
  tab
}

// The length of one of the panels' bars, in percent.
pub fn bar_length(tab: BrowserTab, selector: Str) -> F64 {
  style = tab.attribute(css(selector), "style") else panic("a bar has a width")
  style.cut('%').0.replace("width:", "").trim().to_float() else panic("that's a number")
}
