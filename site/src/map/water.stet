// The water on the map. A stream is wider the more it carries, and has a brown core for its soil.
import ../results
import ../rules/basin { Basin }
import ../rules/drainage { Drainage }
import ../rules/grid { Cell }
import ../rules/point { Point }
import ../rules/runoff { Flow, Load, Measure }
import ../valley/valley { map_grid }
import ../workspace
import ./outline { outline }

// A rill is drawn more boldly from each of these many liters.
const rill_liters = [25_000, 70_000, 160_000]

pub view Water() {
  live basin = workspace.valley.basin
  live curves = map_grid.cells().map(cell => curve_below(@basin.drainage, cell))
  live streams =
    map_grid.cells().filter(cell => @basin.sites[cell].place is :streamside | :pond_outlet(_))
  live ponds = outline(map_grid, @basin.sites.map(site => site.place.is_pond()))

  for weight, path in rills(@basin, results.now.flows, @curves) key weight {
    <path class="rill rill-{weight}" d={path}/>
  }
  for measure in [Measure.water, Measure.soil] {
    for cell in @streams {
      <path
        class="stream {measure.name}"
        data-cell={cell}
        d={@curves[cell]}
        stroke-width={width_of(results.now.flows[cell].out, measure).to_fixed(2)}
      />
    }
  }
  <path class="ponds" d={@ponds}/>
}

// Both widths grow with the square root of the amount, and the soil always stays within the water.
fn width_of(load: Load, measure: Measure) -> F64 {
  water = 0.16 + (F64(load.water) / 25_000_000.0).sqrt()
  if measure == :water { water } else { min((F64(load.soil) / 400_000_000.0).sqrt(), water - 0.16) }
}

// Where a cell's water goes, which is just past the edge if it leaves the map.
pub fn point_below(drainage: Drainage, cell: Cell) -> Point {
  if drainage.next[cell] is some(below) { return Point.center_of(map_grid, below) }
  middle = Point { x: F64(map_grid.columns) / 2.0, y: F64(map_grid.rows) / 2.0 }
  middle.toward(Point.center_of(map_grid, cell), 1.06)
}

// A cell's water as it bends through the cell below. Such curves join up into smooth streams.
fn curve_below(drainage: Drainage, cell: Cell) -> Text {
  bend = point_below(drainage, cell)
  start = Point.center_of(map_grid, cell).toward(bend, 0.5)
  end = bend.toward(point_below(drainage, drainage.next[cell] else cell), 0.5)
  "M{start.text()}Q{bend.text()} {end.text()}"
}

// The runoff on the hillsides, as one path for each weight of line.
fn rills(basin: Basin, flows: [Flow], curves: [Text]) -> List<Text> {
  var paths: List<Text> = List.filled(rill_liters.size, "")
  for cell, flow in flows {
    if basin.sites[cell].place != :hillside { continue }
    weight = rill_liters.find_last_where(liters => flow.out.water >= liters) else continue
    paths[weight].add(curves[cell])
  }

  paths
}
