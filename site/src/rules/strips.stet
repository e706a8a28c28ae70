// Ranks the places for a new grass strip, by trying one on each stretch of stream.
import ./basin { Basin }
import ./grid { Cell }
import ./land { Cover, Rates, Storm }
import ./routing { route }
import ./runoff { Measure }

// Streams are tried in stretches of up to this many cells.
const stretch_size = 5

// `kept` is how much less would leave the map, if these cells became a strip.
pub data Proposal { cells: List<Cell>, kept: Int }

// Returns each stretch where a strip would help, with the best first. Only fields are given up.
pub fn rank_strips(
  basin: Basin,
  covers: [Cover],
  rates: Rates,
  storm: Storm,
  measure: Measure,
) -> List<Proposal> {
  claim every at in 1..result.size { result[at - 1].kept >= result[at].kept }
  claim every proposal in result {
    proposal.kept > 0 and every cell in proposal.cells { covers.get(cell) == Cover.field }
  }

  // Each is all the fields of one stretch, and its figure is what the storm gives.
  claim every proposal in result {
    any stretch in stretches(basin) { proposal.cells == fields_of(stretch, covers) }
  }

  claim every proposal in result {
    keeps_back(basin, covers, rates, storm, measure, proposal.cells, proposal.kept)
  }

  // No stretch that would help is left out, so none beats the first.
  claim every stretch in stretches(basin) {
    is_listed_if_it_helps(basin, covers, rates, storm, measure, fields_of(stretch, covers), result)
  }

  // Wherever a stretch begins, it's left out only if it wouldn't help, or if it overlaps one that
  // does at least as much. So none beats the first.
  claim every stretch: List<Cell> {
    if is_stretch(basin, stretch) {
      is_matched(basin, covers, rates, storm, measure, fields_of(stretch, covers), result)
    }
  }

  leaving = route(basin, covers, rates, storm).totals.leaving.of(measure)
  var proposals = List<Proposal>()
  for at, stretch in stretches(basin) {
    invariant every done in stretches(basin)[..at] {
      is_listed_if_it_helps(
        basin,
        covers,
        rates,
        storm,
        measure,
        fields_of(done, covers),
        proposals,
      )
    }

    cells = stretch.filter(cell => covers.get(cell) == Cover.field)
    if cells.is_empty() { continue }
    planted = route(basin, basin.plant(covers, cells, :strip), rates, storm)
    kept = leaving - planted.totals.leaving.of(measure)
    prove keeps_back(basin, covers, rates, storm, measure, cells, kept)
    if kept > 0 { proposals.push(Proposal { cells, kept }) }
  }

  proposals.sorted_by(proposal => -proposal.kept)
}

// Up to five cells that a stream runs through, one after another.
spec fn is_stretch(basin: Basin, cells: [Cell]) -> Bool {
  1 <= cells.size <= 5
    and (every cell in cells {
      cell < basin.sites.size and basin.sites[cell].place == :streamside
    })
    and every at in 1..cells.size { basin.drainage.next[cells[at - 1]] == cells[at] }
}

spec fn is_matched(
  basin: Basin,
  covers: [Cover],
  rates: Rates,
  storm: Storm,
  measure: Measure,
  cells: [Cell],
  proposals: [Proposal],
) -> Bool {
  cells.is_empty() or any kept: Int {
    keeps_back(basin, covers, rates, storm, measure, cells, kept)
      and (kept <= 0 or any proposal in proposals {
        proposal.kept >= kept and proposal.cells.any(cell => cells.has(cell))
      })
  }
}

spec fn fields_of(stretch: [Cell], covers: [Cover]) -> [Cell] {
  stretch.filter(cell => covers.get(cell) == Cover.field)
}

spec fn keeps_back(
  basin: Basin,
  covers: [Cover],
  rates: Rates,
  storm: Storm,
  measure: Measure,
  cells: [Cell],
  kept: Int,
) -> Bool {
  opaque

  route(basin, covers, rates, storm) returns _
    and basin.plant(covers, cells, :strip) returns _
    and route(basin, basin.plant(covers, cells, :strip), rates, storm) returns _
    and kept
      == route(basin, covers, rates, storm).totals.leaving.of(measure)
        - route(basin, basin.plant(covers, cells, :strip), rates, storm).totals.leaving.of(measure)
}

spec fn is_listed_if_it_helps(
  basin: Basin,
  covers: [Cover],
  rates: Rates,
  storm: Storm,
  measure: Measure,
  cells: [Cell],
  proposals: [Proposal],
) -> Bool {
  cells.is_empty() or (any proposal in proposals { proposal.cells == cells }) or any kept: Int {
    kept <= 0 and keeps_back(basin, covers, rates, storm, measure, cells, kept)
  }
}

// Cuts the streams up, from the mouth toward the hills. At a fork, the lower branch carries on.
fn stretches(basin: Basin) -> List<List<Cell>> {
  claim every stretch in result { 1 <= stretch.size <= 5 }
  claim every stretch in result {
    every cell in stretch {
      cell < basin.sites.size and basin.sites[cell].place == :streamside
    }
  }

  claim every stretch in result {
    every at in 1..stretch.size { basin.drainage.next[stretch[at]] == stretch[at - 1] }
  }

  claim every cell, site in basin.sites {
    if site.place == :streamside {
      any stretch in result { stretch.has(cell) }
    }
  }

  var found = List<List<Cell>>()
  for cell in basin.drainage.order.cells {
    if basin.sites[cell].place != :streamside { continue }
    below = basin.drainage.next[cell]
    match found.find_where(stretch => stretch.size < stretch_size and stretch.last() == below) {
      some(at) => found[at].push(cell)
      none => found.push([cell])
    }
  }

  found
}
