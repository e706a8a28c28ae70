// Finds where the land that someone can spare should go, one cell at a time.
import ./basin { Basin }
import ./farms { is_own_field, own_fields }
import ./grid { Cell }
import ./land { Cover, Rates, Storm }
import ./routing { kept_by_repainting, route, with_cover }
import ./runoff { Measure }

pub const most_spared = 25

// How many cells can be given up.
pub type Spared = Int where 1 <= it <= most_spared

pub table Planting | cover: Cover {
  wetland          | :wetland
  strip            | :strip
}

// What an offer is asked for: the land that it may take, what to plant, and how that's judged.
pub data Terms {
  is_own: List<Bool>,
  planting: Planting,
  rates: Rates,
  storm: Storm,
  measure: Measure,
}

// `kept` is how much less leaves the map for this cell, once those before it are planted.
pub data Pick { cell: Cell, kept: Int }

// Each pick is the best given those before it, which needn't make the best set.
pub fn make_offer(basin: Basin, covers: [Cover], terms: Terms, spared: Spared) -> List<Pick> {
  var picks = List<Pick>(), planted: List<Cover> = copy covers
  while picks.size < spared and best_pick(basin, planted, terms) is some(pick) {
    planted[pick.cell] = terms.planting.cover
    picks.push(pick)
  }

  picks
}

fn best_pick(basin: Basin, covers: [Cover], terms: Terms) -> Pick? {
  Terms { is_own, planting, rates, storm, measure } = terms
  flows = route(basin, covers, rates, storm).flows
  var best: Pick? = none
  for cell in own_fields(basin, covers, is_own) {
    kept =
      kept_by_repainting(basin, covers, rates, storm, flows, cell, [cell], planting.cover, measure)
    if kept > (best?.kept else 0) { best = Pick { cell, kept } }
  }

  best
}
