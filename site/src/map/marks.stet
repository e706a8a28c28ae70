// The labels and outlines that stand on top of the map.
import ../rules/grid { Cell }
import ../rules/point { Point }
import ../valley/valley { map_grid }
import ../viewing
import ../workspace
import ./outline { outline }

pub view GaugeMarks() {
  for gauge in workspace.valley.gauges {
    <Pin class="gauge" cell={gauge.cell} label={gauge.letter} hangs={false}/>
  }
}

// A label on a short stem. Advice hangs below its cell and a gauge stands above, so that they don't
// hide each other, unless that would put the label off the map.
view Pin(cell: Cell, label: Str, hangs: Bool = true, ...g) {
  live foot = Point.center_of(map_grid, cell)
  live x = @foot.x.clamp(1.4, F64(map_grid.columns) - 1.4)
  live is_below = @foot.y < if hangs { F64(map_grid.rows) - 3.5 } else { 3.5 }
  live y = if @is_below { @foot.y + 2.0 } else { @foot.y - 2.0 }

  <g class="pin" ...>
    <path d="M{@foot.text()}L{@x} {@y}"/>
    <circle class="foot" cx={@foot.x} cy={@foot.y} r="0.24"/>
    <rect x={@x - 0.85} y={@y - 0.85} width="1.7" height="1.7"/>
    <text x={@x} y={@y}>{label}</text>
  </g>
}

// Dims all but the land that feeds the traced cell, and follows its water on to the map's edge.
pub view TraceMarks() {
  if viewing.traced is some(cell) and viewing.catchment is some(catchment) {
    drainage = workspace.valley.basin.drainage
    edge = outline(map_grid, catchment)
    center = Point.center_of(map_grid, cell)
    <path class="veil" d="M0 0H{map_grid.columns}V{map_grid.rows}H0Z{edge}"/>
    <path class="catchment" d={edge}/>
    <polyline
      class="onward"
      points={drainage.path_from(cell).map(it => Point.center_of(map_grid, it).text()).join(", ")}
    />
    <circle class="traced" cx={center.x} cy={center.y} r="0.55"/>
  }
}

pub view StripMarks() {
  for at, strip in viewing.best_strips key at {
    bottom = strip.cells.max() else continue
    <g class="proposal strips" data-rank={at + 1}>
      <path
        class="plot"
        d={outline(map_grid, map_grid.cells().map(cell => strip.cells.has(cell)))}
      />
      <Pin cell={bottom} label="{at + 1}"/>
    </g>
  }
}

pub view WetlandMarks() {
  <g class="proposal wetlands">
    for spot in viewing.wetland_spots {
      <Pin class="spot-{spot.standing.name}" cell={spot.cell} label={spot.standing.mark}/>
    }
  </g>
}
