// Ranks the places for a new grass strip, by trying one on each stretch of stream.
import ./basin { Basin }
import ./grid { Cell }
import ./land { Cover, Rates, Storm }
import ./routing { route }
import ./runoff { Measure }

// Streams are tried in stretches of up to this many cells.
const stretch_size = 5

// `kept` is how much less would leave the map, if these cells became a strip.
pub data Proposal { cells: List<Cell>, kept: Int }

// Returns each stretch where a strip would help, with the best first. Only fields are given up.
pub fn rank_strips(
  basin: Basin,
  covers: [Cover],
  rates: Rates,
  storm: Storm,
  measure: Measure,
) -> List<Proposal> {
  claim every at in 1..result.size { result[at - 1].kept >= result[at].kept }
  claim every proposal in result {
    proposal.kept > 0 and every cell in proposal.cells { covers.get(cell) == Cover.field }
  }

  leaving = route(basin, covers, rates, storm).totals.leaving.of(measure)
  var proposals = List<Proposal>()
  for stretch in stretches(basin) {
    cells = stretch.filter(cell => covers.get(cell) == Cover.field)
    if cells.is_empty() { continue }
    planted = route(basin, basin.plant(covers, cells, :strip), rates, storm)
    kept = leaving - planted.totals.leaving.of(measure)
    if kept > 0 { proposals.push(Proposal { cells, kept }) }
  }

  proposals.sorted_by(proposal => -proposal.kept)
}

// Cuts the streams up, from the mouth toward the hills. At a fork, the lower branch carries on.
fn stretches(basin: Basin) -> List<List<Cell>> {
  var found = List<List<Cell>>()
  for cell in basin.drainage.order.cells {
    if basin.sites[cell].place != :streamside { continue }
    below = basin.drainage.next[cell]
    match found.find_where(stretch => stretch.size < stretch_size and stretch.last() == below) {
      some(at) => found[at].push(cell)
      none => found.push([cell])
    }
  }

  found
}
