// What the person is looking at. None of it changes the results, and none of it is saved.
import ./rules/farms { Farm, land_of }
import ./rules/grid { Cell }
import ./rules/offer { Planting, Spared, Terms, make_offer }
import ./rules/question { Question }
import ./rules/runoff { Measure }
import ./rules/strips { rank_strips }
import ./rules/tracing { land_feeding, land_filtered }
import ./rules/wetlands { contrasting_spots, wetland_gains }
import ./workspace

const strips_listed = 5

pub table Panel | label: Str {
  wetlands      | "Wetlands"
  strips        | "Strips"
  offer         | "Offer"
  trace         | "Traced cell"
  balance       | "All the rain"
}

pub table Layer | label: Str {
  land          | "Land use"
  runoff        | "Runoff"
  erosion       | "Soil loss"
  gains         | "Wetland value"
  changes       | "What changed"
}

// A strip is known by its cells and not its rank, so that its outline outlasts a new ranking.
pub type Traced = cell(Cell) | strip(List<Cell>)

pub var layer = Layer.land
pub var panel = Panel.wetlands
pub var aim = Measure.soil
pub var planting = Planting.wetland
pub var spared: Spared = 5
pub var takes_slivers = false
pub var is_raining = false
pub var traced: Traced? = none

// None is the whole valley.
pub var farm: Farm? = none

pub live catchment = @traced.map(traced => match traced {
  :cell(cell) => land_feeding(workspace.valley.basin.drainage, cell)
  :strip(cells) => land_filtered(workspace.valley.basin, cells)
})

// An outline or a farm belongs to one valley, and any tab can open another.
task leave_valley {
  restart on workspace.valley_name

  @traced = none
  @farm = none
}

live question = Question { rates: workspace.rates, storm: workspace.storm, measure: @aim }

// Advice is about the saved map, so that it holds still during a stroke.
pub live is_advised = land_of(workspace.map.owners, @farm)

live strip_ranking = rank_strips(workspace.valley.basin, workspace.covers, @is_advised, @question)

pub live best_strips = copy @strip_ranking[..min(@strip_ranking.size, strips_listed)]

pub live gains = wetland_gains(workspace.valley.basin, workspace.covers, @question)

pub live wetland_spots =
  contrasting_spots(workspace.valley.basin, workspace.covers, @is_advised, @gains)

// This is slow, so nothing may read it unless its panel is open.
pub live offer = make_offer(
  workspace.valley.basin,
  workspace.covers,
  Terms {
    is_own: @is_advised,
    planting: @planting,
    question: @question,
    takes_slivers: @takes_slivers,
  },
  @spared,
)

pub fn show_layer(shown: Layer) { @layer = shown }

pub fn set_raining(is_on: Bool) { @is_raining = is_on }

pub fn aim_at(measure: Measure) { @aim = measure }

pub fn choose_planting(chosen: Planting) { @planting = chosen }

pub fn spare(cells: Spared) { @spared = cells }

pub fn set_taking_slivers(is_on: Bool) { @takes_slivers = is_on }

pub fn choose_farm(chosen: Farm?) { @farm = chosen }

pub fn open_panel(opened: Panel) { @panel = opened }

// Outlines the land that feeds a cell or a strip, or clears the outline.
pub fn trace_from(take place: Traced?) { @traced = place }

// Also brings up the figures for the cell, or for its pond.
pub fn inspect(cell: Cell) {
  @traced = :cell(cell)
  @panel = :trace
}
