// The labels and outlines that stand on top of the map.
import ../rules/grid { Cell }
import ../rules/point { Point }
import ../valley/valley { map_grid }
import ../workspace

pub view GaugeMarks() {
  for gauge in workspace.valley.gauges {
    <Pin class="gauge" cell={gauge.cell} label={gauge.letter}/>
  }
}

// A label on a short stem, so that it hides neither its cell nor itself past the map's edge.
view Pin(cell: Cell, label: Str, ...g) {
  live foot = Point.center_of(map_grid, cell)
  live x = @foot.x.clamp(1.4, F64(map_grid.columns) - 1.4)
  live y = if @foot.y < 3.5 { @foot.y + 2.0 } else { @foot.y - 2.0 }

  <g class="pin" ...>
    <path d="M{@foot.text()}L{@x} {@y}"/>
    <circle class="foot" cx={@foot.x} cy={@foot.y} r="0.24"/>
    <rect x={@x - 0.85} y={@y - 0.85} width="1.7" height="1.7"/>
    <text x={@x} y={@y}>{label}</text>
  </g>
}
