import test_tabs { css, open_tab }
import ../helpers { drawn, first_valley }
import ../rules/land { Rates, Storm }
import ../rules/routing { route }

expect width_of(Load { water: 25_000_000 }, :water).to_fixed(2) == "1.16"
expect width_of(Load { water: 25_000_000, soil: 100_000_000 }, :soil) == 0.5
expect width_of(Load { water: 250_000, soil: 100_000_000 }, :soil).to_fixed(2) == "0.10"

test "the ponds are drawn on the hollows" with test_tabs {
  drainage = first_valley.basin.drainage
  expect drawn(open_tab("/"), ".ponds") == map_grid.cells().filter(cell => drainage.is_pond(cell))
}

test "the river's widths follow the water and soil that it carries in each storm" with test_tabs {
  tab = open_tab("/")
  valley = first_valley
  mouth = valley.gauges[3].cell
  for storm in Storm.all {
    tab.click("{storm.label} {storm.depth} mm")
    load = route(valley.basin, valley.start, Rates {}, storm).flows[mouth].out
    for measure in Measure.all {
      width = tab.attribute(css(".stream.{measure.name}[data-cell='{mouth}']"), "stroke-width")
      expect width == width_of(load, measure).to_fixed(2)
    }
  }
}

test "a stream is drawn from its cell through the one below" with test_tabs {
  tab = open_tab("/")
  for gauge in first_valley.gauges[..3] {
    path = first_valley.basin.drainage.path_from(gauge.cell)
    (from, below, after) = (path[0], path[1], path[2])
    expect tab.attribute(css(".stream.water[data-cell='{from}']"), "d")
      == "M{halfway(from, below)}Q{halfway(below, below)} {halfway(below, after)}"
  }
}

fn halfway(a: Cell, b: Cell) -> Text {
  (x, y) = (F64(a % 60 + b % 60 + 1) / 2.0, F64(a / 60 + b / 60 + 1) / 2.0)
  "{x.to_fixed(2)} {y.to_fixed(2)}"
}
