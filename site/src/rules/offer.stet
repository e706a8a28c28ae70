// Finds where the land that someone can spare should go, one cell at a time.
import ./basin { Basin }
import ./farms { is_own_field, own_fields }
import ./grid { Cell }
import ./land { Cover }
import ./question { Question }
import ./routing { Baseline, is_lower_by, keeps_back, route, with_cover }
import ./slivers { is_sliver, slivers_between }

pub const most_spared = 25

// How many cells can be given up.
pub type Spared = Int where 1 <= it <= most_spared

pub table Planting | cover: Cover {
  wetland          | :wetland
  strip            | :strip
}

// What an offer is asked for: the land that it may take, what to plant, and how that's judged.
pub data Terms {
  is_own: List<Bool>,
  planting: Planting,
  question: Question,
  takes_slivers: Bool = false,
}

// `kept` is how much less leaves the map for this cell, once those before it are planted. Only a
// sliver's can be zero or less.
pub data Pick { cell: Cell, kept: Int, is_sliver: Bool = false }

// Each pick is a sliver or the best given those before it, which needn't make the best set. A
// sliver is left if it isn't the farm's, or if all the spared land is used first.
pub fn make_offer(basin: Basin, covers: [Cover], terms: Terms, spared: Spared) -> List<Pick> {
  require covers.size == basin.sites.size and terms.is_own.size == covers.size

  // It takes no more than was spared, nothing but the farm's fields, and none of them twice.
  claim result.size <= spared
  claim every pick in result { is_own_field(basin, covers, terms.is_own, pick.cell) }
  claim every later in 0..result.size {
    every earlier in 0..later { result[earlier].cell != result[later].cell }
  }

  // Planting all of it lowers what leaves the map by just its total.
  claim every painted: List<Cover> {
    if painted == with_picks(covers, terms, result) {
      is_lower_by(basin, covers, painted, terms.question, result.sum(pick => pick.kept))
    }
  }

  // Once those before it are planted, each pick is the first sliver that's due, or else the best
  // field. It stops early only if there's no such sliver, and no field helps.
  claim every at, pick in result { is_next(basin, covers, terms, result[..at], pick) }
  claim result.size == spared or is_next(basin, covers, terms, result, none)

  // Nobody gives up land for nothing unless they asked to. If they did, they're left with a sliver
  // only when all that they spared is used.
  claim every pick in result {
    if pick.is_sliver { terms.takes_slivers } else { pick.kept > 0 }
  }

  claim if terms.takes_slivers and result.size < spared {
    every cell in 0..covers.size {
      not (terms.is_own[cell] and is_sliver(basin, covers, result.map(pick => pick.cell), cell))
    }
  }

  var picks = List<Pick>(), planted: List<Cover> = copy covers
  while picks.size < spared and next_pick(basin, planted, terms, picks) is some(pick) {
    invariant planted == with_picks(covers, terms, picks)
    invariant is_lower_by(basin, covers, planted, terms.question, picks.sum(it => it.kept))
    invariant every at, done in picks { is_next(basin, covers, terms, picks[..at], done) }

    spec earlier = picks
    spec was = planted
    planted[pick.cell] = terms.planting.cover
    prove planted == with_cover(was, [pick.cell], terms.planting.cover)
    prove is_lower_by(basin, was, planted, terms.question, pick.kept)
    picks.push(pick)
    prove picks.map(it => it.cell) == earlier.map(it => it.cell) + [pick.cell]
  }

  picks
}

// `covers` has the earlier picks planted.
fn next_pick(basin: Basin, covers: [Cover], terms: Terms, earlier: [Pick]) -> Pick? {
  require covers.size == basin.sites.size and terms.is_own.size == covers.size
  claim is_sliver_or_best(basin, covers, terms, earlier, result)
  claim route(basin, covers, terms.question.rates, terms.question.storm) returns _
  claim if result is some(pick) {
    is_own_field(basin, covers, terms.is_own, pick.cell)
      and adds(basin, covers, terms, pick.cell, pick.kept)
  }

  baseline = Baseline(basin, covers, terms.question)
  if due_sliver(basin, covers, terms, earlier) is some(cell) {
    kept = baseline.kept_by_repainting(cell, [cell], terms.planting.cover)
    Pick { cell, kept, is_sliver: true }
  } else {
    best_pick(baseline, terms)
  }
}

// The first of the farm's slivers, in an offer that takes them.
fn due_sliver(basin: Basin, covers: [Cover], terms: Terms, earlier: [Pick]) -> Cell? {
  if not terms.takes_slivers { return none }
  slivers = slivers_between(basin, covers, earlier.map(pick => pick.cell))
  slivers.first_where(cell => terms.is_own[cell])
}

fn best_pick(baseline: Baseline, terms: Terms) -> Pick? {
  require baseline.question == terms.question and terms.is_own.size == baseline.covers.size
  claim is_best(baseline.basin, baseline.covers, terms, result)
    and not (result?.is_sliver else false)
  claim if result is some(pick) {
    is_own_field(baseline.basin, baseline.covers, terms.is_own, pick.cell)
      and adds(baseline.basin, baseline.covers, terms, pick.cell, pick.kept)
  }

  Baseline { basin, covers, .. } = baseline
  fields = own_fields(basin, covers, terms.is_own)
  var best: Pick? = none
  for at, cell in fields {
    invariant if best is some(pick) {
      fields[..at].has(pick.cell)
        and pick.kept > 0
        and adds(basin, covers, terms, pick.cell, pick.kept)
    }

    invariant every done in fields[..at] { is_no_better(basin, covers, terms, done, best) }

    kept = baseline.kept_by_repainting(cell, [cell], terms.planting.cover)
    if kept > (best?.kept else 0) { best = Pick { cell, kept } }
  }

  best
}

spec fn with_picks(covers: [Cover], terms: Terms, picks: [Pick]) -> [Cover] {
  with_cover(covers, picks.map(pick => pick.cell), terms.planting.cover)
}

spec fn is_next(basin: Basin, covers: [Cover], terms: Terms, earlier: [Pick], pick: Pick?) -> Bool {
  every painted: List<Cover> {
    if painted == with_picks(covers, terms, earlier) {
      is_sliver_or_best(basin, painted, terms, earlier, pick)
    }
  }
}

// A sliver that's due comes before any other pick, and before any that's lower or further right.
spec fn is_sliver_or_best(
  basin: Basin,
  covers: [Cover],
  terms: Terms,
  earlier: [Pick],
  next: Pick?,
) -> Bool {
  opaque

  if next is some(pick) and pick.is_sliver {
    is_due(basin, covers, terms, earlier, pick.cell)
      and adds(basin, covers, terms, pick.cell, pick.kept)
      and every cell in 0..pick.cell { not is_due(basin, covers, terms, earlier, cell) }
  } else {
    is_best(basin, covers, terms, next)
      and every cell in 0..covers.size { not is_due(basin, covers, terms, earlier, cell) }
  }
}

// Whether this is one of the farm's slivers, in an offer that takes them.
spec fn is_due(basin: Basin, covers: [Cover], terms: Terms, earlier: [Pick], cell: Cell) -> Bool {
  terms.takes_slivers
    and terms.is_own.get(cell) == true
    and is_sliver(basin, covers, earlier.map(pick => pick.cell), cell)
}

// A pick has to help, and none stands for a map where no field would.
spec fn is_best(basin: Basin, covers: [Cover], terms: Terms, best: Pick?) -> Bool {
  opaque

  (if best is some(pick) {
    pick.kept > 0 and adds(basin, covers, terms, pick.cell, pick.kept)
  })
    and every cell in 0..covers.size {
      if is_own_field(basin, covers, terms.is_own, cell) {
        is_no_better(basin, covers, terms, cell, best)
      }
    }
}

// Cells are numbered row by row, so a tie goes to the topmost and then the leftmost.
spec fn is_no_better(basin: Basin, covers: [Cover], terms: Terms, cell: Cell, best: Pick?) -> Bool {
  any kept: Int {
    adds(basin, covers, terms, cell, kept) and match best {
      some(pick) => kept < pick.kept or (kept == pick.kept and pick.cell <= cell)
      none => kept <= 0
    }
  }
}

// Whether planting this one cell keeps back that much.
spec fn adds(basin: Basin, covers: [Cover], terms: Terms, cell: Cell, kept: Int) -> Bool {
  keeps_back(basin, covers, terms.question, [cell], terms.planting.cover, kept)
}
