// The labels and outlines that stand on top of the map.
import ../draft
import ../rules/farms { Farm }
import ../rules/grid { Cell }
import ../rules/point { Point }
import ../valley/valley { map_grid }
import ../viewing { Traced }
import ../workspace
import ./labels { label_size, place_labels }
import ./outline { outline }

// An offer's cells are often side by side, where more pins than this would be a tangle. So each
// cell carries its own number, and a later one gets a pin only while it's traced.
const picks_pinned = 5

data Pin { key label: Text, kind: Literal, cell: Cell }

live gauge_pins =
  workspace.valley.gauges.map(gauge => Pin { label: gauge.letter, kind: "gauge", cell: gauge.cell })

live picked: List<Cell> = if viewing.panel == :offer {
  viewing.offer.map(pick => pick.cell)
} else {
  []
}

live advice_pins: List<Pin> = match viewing.panel {
  :wetlands => viewing.wetland_spots.map(spot => Pin {
    label: spot.standing.mark,
    kind: "wetlands",
    cell: spot.cell,
  })
  :strips => List.filled_by(viewing.best_strips.size, at => {
    cells = viewing.best_strips[at].cells
    Pin { label: "{at + 1}", kind: "strips", cell: cells.min() else panic("a strip has cells") }
  })
  :offer => List
    .filled_by(@picked.size, at => Pin { label: "{at + 1}", kind: "offer", cell: @picked[at] })
    .filter(
      pin => @picked[..min(@picked.size, picks_pinned)].has(pin.cell)
        or viewing.traced == Traced.cell(pin.cell)
    )
  :trace | :balance => []
}

// The gauges come first, so that their labels get the best places. The stems are all drawn before
// the labels, so that none strikes one through.
pub view Pins() {
  live pins = @gauge_pins + @advice_pins

  // No label may hide a picked cell, even one that has no pin.
  live feet = @pins.map(pin => pin.cell) + @picked
  live heads = place_labels(map_grid, @feet).map(cell => Point.center_of(map_grid, cell))

  for at, pin in @pins {
    foot = Point.center_of(map_grid, pin.cell)
    <g class="pin {pin.kind}" data-label={pin.label}>
      <path d="M{foot.text()}L{@heads[at].text()}"/>
      <circle class="foot" cx={foot.x} cy={foot.y} r="0.24"/>
    </g>
  }
  for at, pin in @pins {
    head = @heads[at]
    <g class="pin {pin.kind}" data-label={pin.label}>
      <rect
        x={head.x - label_size / 2.0}
        y={head.y - label_size / 2.0}
        width={label_size}
        height={label_size}
      />
      <text x={head.x} y={head.y}>{pin.label}</text>
    </g>
  }
}

pub view StripPlots() {
  for at, strip in viewing.best_strips key at {
    is_inside = map_grid.cells().map(cell => strip.cells.has(cell))
    <path class="plot strips" data-rank={at + 1} d={outline(map_grid, is_inside)}/>
  }
}

pub view OfferPlots() {
  for at, cell in @picked key at {
    middle = Point.center_of(map_grid, cell)
    <g class="pick offer">
      <rect x={map_grid.column_of(cell)} y={map_grid.row_of(cell)} width="1" height="1"/>
      <text x={middle.x} y={middle.y}>"{at + 1}"</text>
    </g>
  }
}

// The chosen farm is drawn last, over a pale line that sets it off from any cover.
pub view Boundaries() {
  live edges = Farm.all.map(farm => outline(map_grid, draft.owners.map(it => it == farm)))

  for farm in Farm.all.filter(it => it != viewing.farm) {
    <path class="boundary faint" data-farm={farm.name} d={@edges[Int(farm)]}/>
  }
  if viewing.farm is some(farm) {
    <path class="boundary casing" d={@edges[Int(farm)]}/>
    <path class="boundary chosen" data-farm={farm.name} d={@edges[Int(farm)]}/>
  }
}

// Dims all but the outlined land, and follows its water on to the map's edge.
pub view TraceMarks() {
  if viewing.catchment is some(catchment) {
    onward = workspace.valley.basin.drainage.path_from(catchment.outlet)
    edge = outline(map_grid, catchment.is_inside)
    center = Point.center_of(map_grid, catchment.outlet)
    <path class="veil" d="M0 0H{map_grid.columns}V{map_grid.rows}H0Z{edge}"/>
    <path class="catchment" d={edge}/>
    <polyline
      class="onward"
      points={onward.map(it => Point.center_of(map_grid, it).text()).join(", ")}
    />
    <circle class="traced" cx={center.x} cy={center.y} r="0.55"/>
  }
}
