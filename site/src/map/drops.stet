// The drops that act out a storm. They're a random sample of the results, and never feed back
// into them: a cell sheds and holds drops as often as it does water and soil.
import random { Rng }
import ../rules/basin { Basin }
import ../rules/grid { Cell }
import ../rules/land { Cover }
import ../rules/runoff { Flow, Measure }

pub const rain_seconds = 6.0
pub const ripple_seconds = 0.7

// One drop stands for this many liters of water, or grams of soil.
const liters_per_drop = 5000.0
const grams_per_drop = 30_000.0

// Extreme rates would otherwise make more drops than a frame has time to draw.
const most_from_a_cell = 8

// `progress` goes from 0 at its cell to 1 at the next. It's below 0 until the drop has fallen.
pub data Drop { measure: Measure, cell: Cell, progress: F64, is_held: Bool }

// Marks where a drop was held.
pub data Ripple { cell: Cell, seconds: F64 = 0.0 }

pub type Downpour {
  pub readonly drops: List<Drop>,
  pub readonly ripples: List<Ripple> = [],
  rng: Rng,
}

pub fn Downpour.new(basin: Basin, covers: [Cover], flows: [Flow]) -> Downpour {
  var rng = random.new(1), drops = List<Drop>()
  for (measure, unit) in [(Measure.water, liters_per_drop), (Measure.soil, grams_per_drop)] {
    for cell, flow in flows {
      count = (F64(flow.shed.of(measure)) / unit + rng.float()).floor()
        .to_int_clamped(0, most_from_a_cell)
      for _ in 0..count {
        progress = -rng.float() * rain_seconds * speed_at(basin, cell)
        is_held = rng.chance(share_held(basin, covers, flows, cell, measure, false))
        drops.push(Drop { measure, cell, progress, is_held })
      }
    }
  }

  Downpour { drops, rng }
}

pub fn Downpour.is_over(self) -> Bool { @drops.is_empty() and @ripples.is_empty() }

pub fn Downpour.advance(edit self, seconds: F64, basin: Basin, covers: [Cover], flows: [Flow]) {
  for edit ripple in @ripples { ripple.seconds += seconds }
  @ripples.retain(ripple => ripple.seconds < ripple_seconds)
  for drop in replace(edit @drops, []) {
    progress = drop.progress + seconds * speed_at(basin, drop.cell)
    if drop.is_held and progress >= 0.0 {
      @ripples.push(Ripple { cell: drop.cell })
    } else if progress < 1.0 {
      @drops.push(Drop { ..drop, progress })
    } else if basin.drainage.next[drop.cell] is some(cell) {
      is_in_stream = basin.sites[drop.cell].place != :hillside
      is_held = @rng.chance(share_held(basin, covers, flows, cell, drop.measure, is_in_stream))
      @drops.push(Drop { ..drop, cell, progress: progress - 1.0, is_held })
    }
  }
}

// In cells a second.
fn speed_at(basin: Basin, cell: Cell) -> F64 {
  if basin.sites[cell].place == :streamside { 9.0 } else { 3.5 }
}

// How likely a cell is to hold a drop that has come to it.
fn share_held(
  basin: Basin,
  covers: [Cover],
  flows: [Flow],
  cell: Cell,
  measure: Measure,
  is_in_stream: Bool,
) -> F64 {
  flow = flows[cell]
  takes_stream = covers[cell] == :wetland or basin.sites[cell].place.is_pond()
  if is_in_stream and not takes_stream { return 0.0 }
  caught = if takes_stream {
    flow.held.plus(flow.out)
  } else {
    flow.shed.plus(flow.inflow.overland)
  }

  F64(flow.held.of(measure)) / F64(max(caught.of(measure), 1))
}
