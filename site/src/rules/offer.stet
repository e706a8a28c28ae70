// Finds where the land that someone can spare should go, one cell at a time.
import ./basin { Basin }
import ./farms { is_own_field, own_fields }
import ./grid { Cell }
import ./land { Cover, Rates, Storm }
import ./routing { kept_by_repainting, route, with_cover }
import ./runoff { Measure }
import ./slivers { is_sliver, slivers_between }

pub const most_spared = 25

// How many cells can be given up.
pub type Spared = Int where 1 <= it <= most_spared

pub table Planting | cover: Cover {
  wetland          | :wetland
  strip            | :strip
}

// What an offer is asked for: the land that it may take, what to plant, and how that's judged.
pub data Terms {
  is_own: List<Bool>,
  planting: Planting,
  rates: Rates,
  storm: Storm,
  measure: Measure,
  takes_slivers: Bool = false,
}

// `kept` is how much less leaves the map for this cell, once those before it are planted. Only a
// sliver's can be zero or less.
pub data Pick { cell: Cell, kept: Int, is_sliver: Bool = false }

// Each pick is a sliver or the best given those before it, which needn't make the best set. A
// sliver is left if it isn't the farm's, or if all the spared land is used first.
pub fn make_offer(basin: Basin, covers: [Cover], terms: Terms, spared: Spared) -> List<Pick> {
  require covers.size == basin.sites.size and terms.is_own.size == covers.size

  // It takes no more than was spared, nothing but the farm's fields, and none of them twice.
  claim result.size <= spared
  claim every pick in result { is_own_field(basin, covers, terms.is_own, pick.cell) }
  claim every later in 0..result.size {
    every earlier in 0..later { result[earlier].cell != result[later].cell }
  }

  // Planting all of it lowers what leaves the map by just its total.
  claim every painted: List<Cover> {
    if painted == with_picks(covers, terms, result) {
      keeps_back(basin, covers, painted, terms, result.sum(pick => pick.kept))
    }
  }

  // Once those before it are planted, each pick is the first sliver that's due, or else the best
  // field. It stops early only if there's no such sliver, and no field helps.
  claim every at, pick in result { is_next(basin, covers, terms, result[..at], pick) }
  claim result.size == spared or is_next(basin, covers, terms, result, none)

  // Nobody gives up land for nothing unless they asked to. If they did, they're left with a sliver
  // only when all that they spared is used.
  claim every pick in result {
    if pick.is_sliver { terms.takes_slivers } else { pick.kept > 0 }
  }

  claim if terms.takes_slivers and result.size < spared {
    every cell in 0..covers.size {
      not (terms.is_own[cell] and is_sliver(basin, covers, result.map(pick => pick.cell), cell))
    }
  }

  var picks = List<Pick>(), planted: List<Cover> = copy covers
  while picks.size < spared and next_pick(basin, planted, terms, picks) is some(pick) {
    invariant planted == with_picks(covers, terms, picks)
    invariant keeps_back(basin, covers, planted, terms, picks.sum(it => it.kept))
    invariant every at, done in picks { is_next(basin, covers, terms, picks[..at], done) }

    spec earlier = picks
    spec was = planted
    planted[pick.cell] = terms.planting.cover
    prove planted == with_cover(was, [pick.cell], terms.planting.cover)
    prove keeps_back(basin, was, planted, terms, pick.kept)
    picks.push(pick)
    prove picks.map(it => it.cell) == earlier.map(it => it.cell) + [pick.cell]
  }

  picks
}

// `covers` has the earlier picks planted.
fn next_pick(basin: Basin, covers: [Cover], terms: Terms, earlier: [Pick]) -> Pick? {
  require covers.size == basin.sites.size and terms.is_own.size == covers.size
  claim is_sliver_or_best(basin, covers, terms, earlier, result)
  claim route(basin, covers, terms.rates, terms.storm) returns _
  claim if result is some(pick) {
    is_own_field(basin, covers, terms.is_own, pick.cell)
      and adds(basin, covers, terms, pick.cell, pick.kept)
  }

  Terms { is_own, planting, rates, storm, measure, takes_slivers } = terms
  if takes_slivers {
    slivers = slivers_between(basin, covers, earlier.map(pick => pick.cell))
    if slivers.first_where(it => is_own[it]) is some(cell) {
      flows = route(basin, covers, rates, storm).flows
      kept = kept_by_repainting(
        basin,
        covers,
        rates,
        storm,
        flows,
        cell,
        [cell],
        planting.cover,
        measure,
      )
      return Pick { cell, kept, is_sliver: true }
    }
  }

  best_pick(basin, covers, terms)
}

fn best_pick(basin: Basin, covers: [Cover], terms: Terms) -> Pick? {
  require covers.size == basin.sites.size and terms.is_own.size == covers.size
  claim is_best(basin, covers, terms, result) and not (result?.is_sliver else false)
  claim route(basin, covers, terms.rates, terms.storm) returns _
  claim if result is some(pick) {
    is_own_field(basin, covers, terms.is_own, pick.cell)
      and adds(basin, covers, terms, pick.cell, pick.kept)
  }

  Terms { is_own, planting, rates, storm, measure, .. } = terms
  flows = route(basin, covers, rates, storm).flows
  fields = own_fields(basin, covers, is_own)
  var best: Pick? = none
  for at, cell in fields {
    invariant if best is some(pick) {
      fields[..at].has(pick.cell)
        and pick.kept > 0
        and adds(basin, covers, terms, pick.cell, pick.kept)
    }

    invariant every done in fields[..at] { is_no_better(basin, covers, terms, done, best) }

    kept =
      kept_by_repainting(basin, covers, rates, storm, flows, cell, [cell], planting.cover, measure)
    prove adds(basin, covers, terms, cell, kept)
    if kept > (best?.kept else 0) { best = Pick { cell, kept } }
  }

  best
}

spec fn with_picks(covers: [Cover], terms: Terms, picks: [Pick]) -> [Cover] {
  with_cover(covers, picks.map(pick => pick.cell), terms.planting.cover)
}

spec fn is_next(basin: Basin, covers: [Cover], terms: Terms, earlier: [Pick], pick: Pick?) -> Bool {
  every painted: List<Cover> {
    if painted == with_picks(covers, terms, earlier) {
      is_sliver_or_best(basin, painted, terms, earlier, pick)
    }
  }
}

// A sliver that's due comes before any other pick, and before any that's lower or further right.
spec fn is_sliver_or_best(
  basin: Basin,
  covers: [Cover],
  terms: Terms,
  earlier: [Pick],
  next: Pick?,
) -> Bool {
  opaque

  if next is some(pick) and pick.is_sliver {
    is_due(basin, covers, terms, earlier, pick.cell)
      and adds(basin, covers, terms, pick.cell, pick.kept)
      and every cell in 0..pick.cell { not is_due(basin, covers, terms, earlier, cell) }
  } else {
    is_best(basin, covers, terms, next)
      and every cell in 0..covers.size { not is_due(basin, covers, terms, earlier, cell) }
  }
}

// Whether this is one of the farm's slivers, in an offer that takes them.
spec fn is_due(basin: Basin, covers: [Cover], terms: Terms, earlier: [Pick], cell: Cell) -> Bool {
  terms.takes_slivers
    and terms.is_own.get(cell) == true
    and is_sliver(basin, covers, earlier.map(pick => pick.cell), cell)
}

// A pick has to help, and none stands for a map where no field would.
spec fn is_best(basin: Basin, covers: [Cover], terms: Terms, best: Pick?) -> Bool {
  opaque

  (if best is some(pick) {
    pick.kept > 0 and adds(basin, covers, terms, pick.cell, pick.kept)
  })
    and every cell in 0..covers.size {
      if is_own_field(basin, covers, terms.is_own, cell) {
        is_no_better(basin, covers, terms, cell, best)
      }
    }
}

// Cells are numbered row by row, so a tie goes to the topmost and then the leftmost.
spec fn is_no_better(basin: Basin, covers: [Cover], terms: Terms, cell: Cell, best: Pick?) -> Bool {
  any kept: Int {
    adds(basin, covers, terms, cell, kept) and match best {
      some(pick) => kept < pick.kept or (kept == pick.kept and pick.cell <= cell)
      none => kept <= 0
    }
  }
}

// Whether planting this one cell keeps back that much.
spec fn adds(basin: Basin, covers: [Cover], terms: Terms, cell: Cell, kept: Int) -> Bool {
  opaque

  every painted: List<Cover> {
    if painted == with_cover(covers, [cell], terms.planting.cover) {
      keeps_back(basin, covers, painted, terms, kept)
    }
  }
}

// Whether routing the storm over `painted` lets that much less leave the map.
spec fn keeps_back(
  basin: Basin,
  covers: [Cover],
  painted: [Cover],
  terms: Terms,
  kept: Int,
) -> Bool {
  if route(basin, painted, terms.rates, terms.storm) returns now {
    route(basin, covers, terms.rates, terms.storm) returns _
      and kept
        == route(basin, covers, terms.rates, terms.storm).totals.leaving.of(terms.measure)
          - now.totals.leaving.of(terms.measure)
  }
}
