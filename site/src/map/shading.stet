// Shades the map by one of the results, and says what the shades mean.
import ../draft
import ../figures { amount_text }
import ../results
import ../rules/runoff { Flow, Measure }
import ../valley/valley { map_grid }
import ../viewing { Layer }
import ../workspace
import ./bands { band_floors }
import ./contours { contour_meters }
import ./outline { outline }

data Shading { title: Text, measure: Measure, amounts: List<Int>, floors: List<Int> }

live shading: Shading? = match viewing.layer {
  :land | :changes => none
  :runoff => by_added("Runoff that each cell adds", :water)
  :erosion => by_added("Soil that each cell loses", :soil)
  :gains => Shading {
    title: "Kept back by a wetland there",
    measure: viewing.aim,
    amounts: viewing.gains,
    floors: band_floors(viewing.gains.max() else 0),
  }
}

// The bands cover the starting map too, so that the legend doesn't shift as the land improves.
fn by_added(title: Str, measure: Measure) -> Shading {
  amounts = added(results.now.flows, measure)
  floors = band_floors((added(results.was.flows, measure) + amounts).max() else 0)
  Shading { title, measure, amounts, floors }
}

// How much more leaves each cell of land than comes to it. A wetland sheds most of its rain, but
// then holds it, so what it sheds would give the wrong idea.
fn added(flows: [Flow], measure: Measure) -> List<Int> {
  map_grid.cells().map(cell => {
    is_pond = workspace.valley.basin.sites[cell].place.is_pond()
    if is_pond { 0 } else { flows[cell].shed.of(measure) - flows[cell].held.of(measure) }
  })
}

pub view Shades() {
  if viewing.layer != :land { <rect class="wash" width="100%" height="100%"/> }
  if @shading is some(shown) {
    <g class="layer-{viewing.layer.name}">
      for band, floor in shown.floors key band {
        <path
          class="band-{band}"
          d={outline(map_grid, shown.amounts.map(amount => amount >= floor))}
        />
      }
    </g>
  }
  if viewing.layer == :changes {
    is_affected = map_grid.cells().map(cell => results.now.flows[cell] != results.was.flows[cell])
    <path class="affected" d={outline(map_grid, is_affected)}/>
    <path class="repainted" d={outline(map_grid, draft.is_repainted)}/>
  }
}

pub view LayerPicker() {
  <div class="segmented layers" role="group" aria-label="What the map shows">
    for layer in Layer.all {
      <button aria-pressed={layer == viewing.layer} on.click={viewing.show_layer(layer)}>
        {layer.label}
      </button>
    }
  </div>
}

pub view Legend() {
  <ul class="keys legend layer-{viewing.layer.name}" aria-label="Legend">
    if @shading is some(shown) {
      <li>
        if shown.floors.is_empty() {
          "There's nothing to shade in this storm."
        } else {
          "{shown.title}, at least:"
        }
      </li>
      for band, floor in shown.floors key band {
        <li><span class="key band-{band}"></span>{amount_text(floor, shown.measure)}</li>
      }
    } else if viewing.layer == :changes {
      <li><span class="key repainted"></span>"Repainted"</li>
      <li><span class="key affected"></span>"Results differ from the starting map"</li>
      <li>"Paint anywhere, and see that the change only travels downstream."</li>
    } else if viewing.is_raining {
      <li>
        "Blue drops are runoff, and brown ones are soil. A white ring shows where one is held back."
      </li>
    } else {
      <li><span class="key line fill-water"></span>"Wider streams carry more water"</li>
      <li><span class="key line fill-soil"></span>"The brown in them is soil"</li>
      <li><span class="key line contour"></span>"Contours are {contour_meters} m apart"</li>
    }
    if viewing.farm is some(farm) {
      <li><span class="key line boundary"></span>{workspace.name_of(farm)}</li>
    }
  </ul>
}
