// What one cell does in a storm. Water is counted in whole liters, and soil in whole grams.
import fields
import ./land { Cover, CoverRates, Percent, Rates, Storm }

pub const cell_meters = 20

// A millimeter of water on a square meter is a liter.
pub const cell_square_meters = cell_meters * cell_meters

// Erosion is in proportion to the slope, and the rates are for one of this many percent.
pub const usual_slope = 5

// The most that a cell can filter in one storm. The rest of a larger flow rushes straight through.
pub const filter_liters = 400_000

pub type Amount = Int where it >= 0

pub data Load { water: Amount = 0, soil: Amount = 0 }
pub Load is fields.Fields

pub type Measure = soil | water

pub fn Load.of(self, measure: Measure) -> Amount {
  if measure == :soil { @soil } else { @water }
}

pub fn Load.plus(self, other: Load) -> Load {
  Load { water: @water + other.water, soil: @soil + other.soil }
}

fn Load.minus(self, other: Load) -> Load {
  Load { water: @water - other.water, soil: @soil - other.soil }
}

// A pond is counted as one body of water at its outlet, which knows the size of the whole hollow.
pub type Place = hillside | streamside | pond | pond_outlet(liters: Amount)

pub fn Place.is_pond(self) -> Bool { self is :pond | :pond_outlet(_) }

// What painting can't change about a cell. Its slope is in percent.
pub data Site { place: Place, slope: Amount }

// What comes to a cell across the ground, and what comes down a stream or out of a pond.
pub data Inflow { overland: Load = Load {}, stream: Load = Load {} }

pub fn Inflow.add(edit self, load: Load, from: Place) {
  if from == :hillside { @overland = @overland.plus(load) } else { @stream = @stream.plus(load) }
}

// Takes back a load that was added, and adds another in its place.
pub fn Inflow.swap(edit self, added: Load, instead: Load, from: Place) {
  edit way = if from == :hillside { @overland } else { @stream }
  way = way.minus(added).plus(instead)
}

pub data Flow {
  inflow: Inflow = Inflow {},
  soaked: Amount = 0,
  // The cell's own runoff, and the soil that this picks up.
  shed: Load = Load {},
  held: Load = Load {},
  out: Load = Load {},
}

pub fn flow_through(site: Site, cover: Cover, rates: Rates, storm: Storm, inflow: Inflow) -> Flow {
  claim result.inflow == inflow
  claim result.soaked + result.shed.water == storm.depth * cell_square_meters
  claim inflow.overland.water + inflow.stream.water + result.shed.water
    == result.held.water + result.out.water
  claim inflow.overland.soil + inflow.stream.soil + result.shed.soil
    == result.held.soil + result.out.soil

  // A strip on the bank never gets the credit for cleaning what's already in the stream.
  claim if cover != :wetland and not site.place.is_pond() {
    result.out.water >= inflow.stream.water and result.out.soil >= inflow.stream.soil
  }

  claim match site.place {
    :pond => result.soaked == 0 and result.shed.soil == 0 and result.held == Load {}
    :pond_outlet(liters) => follows_pond_rates(result, liters, rates)
    :hillside | :streamside => follows_cover_rates(result, site.slope, cover, rates, storm)
  }

  rain = storm.depth * cell_square_meters
  own = rates.for_cover(cover)
  shed = if site.place.is_pond() { Load { water: rain } } else { shed_by(own, site.slope, storm) }
  on_land = shed.plus(inflow.overland)
  passing = on_land.plus(inflow.stream)
  held = match site.place {
    :pond => Load {}
    :pond_outlet(liters) =>
      held_from(passing, liters * rates.pond_room / 100, passing.water, rates.pond_traps)
    :hillside | :streamside => {
      // A stream spreads out through a wetland, but it runs past any other cover.
      caught = if cover == :wetland { passing } else { on_land }
      held_from(caught, own.holds * cell_square_meters, filter_liters, own.traps)
    }
  }

  Flow { inflow, soaked: rain - shed.water, shed, held, out: passing.minus(held) }
}

// A pond fills the room that it has left before it spills, and settles a share of the rest.
spec fn follows_pond_rates(flow: Flow, liters: Int, rates: Rates) -> Bool {
  (water, soil) = (flow.held.water + flow.out.water, flow.held.soil + flow.out.soil)
  settled = flow.held.water + flow.out.water * rates.pond_traps / 100
  flow.soaked == 0
    and flow.shed.soil == 0
    and flow.held.water == min(water, liters * rates.pond_room / 100)
    and flow.held.soil == soil_in(settled, water, soil)
}

// Land sheds and holds by its own cover's five rates, as the rates editor explains them.
spec fn follows_cover_rates(
  flow: Flow,
  slope: Int,
  cover: Cover,
  rates: Rates,
  storm: Storm,
) -> Bool {
  own = rates.for_cover(cover)
  stream = if cover == :wetland { flow.inflow.stream } else { Load {} }
  water = flow.shed.water + flow.inflow.overland.water + stream.water
  soil = flow.shed.soil + flow.inflow.overland.soil + stream.soil
  filtered = flow.held.water + min(water - flow.held.water, 400_000) * own.traps / 100
  flow.shed.water == max(storm.depth - own.soaks, 0) * 400 * own.sheds / 100
    and flow.shed.soil == flow.shed.water * own.erodes * slope / (1000 * 5)
    and flow.held.water == min(water, own.holds * 400)
    and flow.held.soil == soil_in(filtered, water, soil)
}

// The soil in some liters of evenly muddy water.
spec fn soil_in(liters: Int, water: Int, soil: Int) -> Int {
  if water == 0 { soil } else { soil * liters / water }
}

fn shed_by(rates: CoverRates, slope: Amount, storm: Storm) -> Load {
  claim result.water <= storm.depth * cell_square_meters

  water = max(storm.depth - rates.soaks, 0) * cell_square_meters * rates.sheds / 100
  Load { water, soil: water * rates.erodes * slope / (1000 * usual_slope) }
}

// Holds up to `room` liters with all of their soil, and filters up to `filters` liters more.
fn held_from(load: Load, room: Amount, filters: Amount, traps: Percent) -> Load {
  claim result.water == min(load.water, room) and result.soil <= load.soil

  if load.water == 0 { return load }
  water = min(load.water, room)
  cleaned = water + min(load.water - water, filters) * traps / 100
  Load { water, soil: load.soil * cleaned / load.water }
}
