// What the page tests share.
import test_tabs { BrowserTab, css }
import ./map/shapes { cells_inside }
import ./rules/grid { Cell }
import ./valley/valley { map_grid }

// The cells that one of the map's shapes covers.
pub fn drawn(tab: BrowserTab, selector: Str) -> List<Cell> {
  cells_inside(
    map_grid,
    tab.attribute(css(".map {selector}"), "d") else panic("a shape has a path"),
  )
}
