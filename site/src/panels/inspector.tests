import test_tabs { css, open_tab }
import ../figures { amount_text }
import ../helpers {
  cell_at, drawn, first_valley, open_plan, open_with, outcome, point_at, stroke, way_onward,
}
import ../plan { Plan, ValleyName }
import ../rules/land { Rates }
import ../rules/routing { route }
import ../rules/samples { loads_across, ponds_of, random_covers }
import ../valley/valley { Valley, map_grid }

with test_tabs

fn cells_feeding(outlet: Cell) -> List<Cell> {
  map_grid.cells().filter(cell => first_valley.basin.drainage.path_from(cell).has(outlet))
}

test "tracing outlines the land that feeds a cell and its way out, and paints nothing" {
  tab = open_with("Trace")
  (upper, brook) = (first_valley.gauges[0].cell, first_valley.gauges[1].cell)
  stroke(tab, [brook])
  point_at(tab, upper)
  expect drawn(tab, ".catchment") == cells_feeding(brook)
  expect drawn(tab, ".cursor") == cells_feeding(upper)
  way_out =
    first_valley.basin.drainage.path_from(brook).map(cell => "{cell % 60}.50 {cell / 60}.50")
  expect tab.attribute(css(".onward"), "points") == way_out.join(", ")
  expect tab.is_disabled("Undo")
  tab.press("escape")
  expect tab.count(css(".catchment")) == 0 and tab.is_visible("Whose water comes here?")
}

test "a gauge's name traces it, and gives the makeup of its land" {
  tab = open_tab("/")
  tab.click("Trace Mill Brook")
  land = cells_feeding(first_valley.gauges[2].cell)
  dry = land.filter(cell => not first_valley.basin.drainage.is_pond(cell))
  (woods, farms) = (
    dry.count(cell => first_valley.start[cell] == :forest),
    dry.count(cell => first_valley.start[cell] == :field),
  )
  expect tab.texts(css(".fed-by b")) == [area_text(land.size)]
  expect tab.texts(css(".panel .keys li")) == [
    "Forest {share_text(woods, land.size)}",
    "Field {share_text(farms, land.size)}",
    "Pond {share_text(land.size - dry.size, land.size)}",
  ]
  tab.click("Clear the outline")
  expect tab.count(css(".catchment")) == 0
}

test "a traced cell's figures follow the paint" {
  tab = open_with("Wetland")
  tab.click("Trace Alder Brook")
  brook = first_valley.gauges[1].cell
  stroke(tab, [brook])
  flow = outcome(cells: [brook]).flows[brook]
  loads = [
    flow.inflow.stream.plus(flow.inflow.overland),
    flow.shed,
    flow.held,
    flow.out,
    outcome().flows[brook].out,
  ]
  expect tab.has_text(css(".panel h2"), "Wetland along a stream")
  expect tab.texts(css(".ledger .soil")) == loads.map(load => amount_text(load.soil, :soil))
  expect tab.texts(css(".ledger .water")) == loads.map(load => amount_text(load.water, :water))
  expect tab.texts(css(".ledger .water"))[1..3] == ["16 m³", "160 m³"]
}

test "a traced cell is named for its place, and a pond says that all of it is counted" {
  tab = open_with("Trace")
  sites = first_valley.basin.sites
  for (found, name, is_pond) in [
    (sites.find_where(site => site.place == :hillside), "Field on a hillside", false),
    (sites.find_where(site => site.place == :pond), "Pond", true),
    (sites.find_where(site => site.place is :pond_outlet(_)), "Pond", true),
  ] {
    cell = found else panic("the valley has such a place")
    stroke(tab, [cell])
    meters = first_valley.basin.drainage.levels[cell] / 1000
    expect tab.texts(css(".panel h2")) == ["{name}, {meters} m up"]
    expect tab.is_visible("These figures are for the whole pond.") == is_pond
  }
}

test "Teal Mere's lower pond drains most of the map, wherever it's traced" {
  set_time_limit(120s)
  tab = open_with("Trace")
  tab.type("Valley", "Teal Mere")
  for cell in [cell_at(52, 20), cell_at(50, 25), cell_at(53, 18)] {
    stroke(tab, [cell])
    expect tab.texts(css(".fed-by")) == ["It drains 86.84 ha, which is 90.5% of the map."]
    expect drawn(tab, ".catchment").size == 2171
    expect tab.texts(css(".ledger .soil"))
      == ["39,763 kg", "0 kg", "21,488 kg", "18,274 kg", "18,274 kg"]
    expect tab.texts(css(".ledger .water"))
      == ["14,628 m³", "520 m³", "1,225 m³", "13,924 m³", "13,924 m³"]
  }
}

test "a pond that doesn't spill holds all that it gets, and is still in the outline of a gauge" {
  tab = open_with("Trace")
  tab.click("Steady rain 25 mm")
  stroke(tab, [cell_at(45, 33)])
  expect tab.texts(css(".fed-by b")) == ["10.20 ha"] and drawn(tab, ".catchment").size == 255
  expect tab.texts(css(".ledger .soil")) == ["2,698 kg", "0 kg", "2,698 kg", "0 kg", "0 kg"]
  expect tab.texts(css(".ledger .water")) == ["616 m³", "260 m³", "876 m³", "0 m³", "0 m³"]
  tab.click("Trace Mill Brook")
  expect tab.texts(css(".fed-by b")) == ["10.28 ha"] and drawn(tab, ".catchment").size == 257
}

test "every cell of every pond gives that whole pond's land, way onward and figures" {
  set_time_limit(120s)
  name = each(ValleyName.all)
  valley = Valley.numbered(name.number)
  (drainage, paint) = (valley.basin.drainage, random_covers(name.number, 2400))
  now = route(valley.basin, paint, Rates {}, :thunderstorm).flows
  was = route(valley.basin, valley.start, Rates {}, :thunderstorm).flows
  var plan = Plan { valley: name }
  plan.paintings[name] = paint
  tab = open_plan(plan)
  tab.click("Trace")
  for pond in ponds_of(drainage) {
    land = map_grid.cells().filter(cell => drainage.path_from(cell).any(it => pond.has(it)))
    loads = loads_across(drainage, now, pond) + loads_across(drainage, was, pond)[3..]
    for cell in pond {
      stroke(tab, [cell])
      expect drawn(tab, ".catchment") == land and drawn(tab, ".cursor") == land
      expect tab.texts(css(".ledger dd"))
        == loads.flat_map(load => [amount_text(load.soil, :soil), amount_text(load.water, :water)])
      path = drainage.path_from(cell)
      expect way_onward(tab) == path[path.count(it => pond.has(it)) - 1..]
    }
  }
}
