import random
import ./land { Rates, Storm }
import ./runoff { Measure }
import ./samples { all_of, drainage_of, for_water, ramp, random_covers, random_farm, rough_ground }

// Plants every cell in turn, and routes the whole storm again each time.
fn slow_offer(basin: Basin, covers: [Cover], terms: Terms, spared: Int) -> List<Pick> {
  Question { rates, storm, measure } = terms.question
  var picks = List<Pick>(), now: List<Cover> = copy covers
  for _ in 0..spared {
    was = route(basin, now, rates, storm).totals.leaving.of(measure)
    tried = basin.drainage.grid.cells()
      .filter(
        cell => terms.is_own[cell] and now[cell] == :field and not basin.drainage.is_pond(cell)
      )
      .map(cell => {
        after = route(basin, basin.plant(now, [cell], terms.planting.cover), rates, storm)
        Pick { cell, kept: was - after.totals.leaving.of(measure) }
      })

    grid = basin.drainage.grid
    places = picks.map(it => (grid.column_of(it.cell), grid.row_of(it.cell)))
    sliver = tried
      .filter(it => {
        (x, y) = (grid.column_of(it.cell), grid.row_of(it.cell))
        (places.has((x - 1, y)) and places.has((x + 1, y)))
          or (places.has((x, y - 1)) and places.has((x, y + 1)))
      })
      .min_by(it => (grid.row_of(it.cell), grid.column_of(it.cell)))
    best = tried
      .filter(it => it.kept > 0)
      .min_by(it => (-it.kept, grid.row_of(it.cell), grid.column_of(it.cell)))
    next = if terms.takes_slivers and sliver is some(found) {
      Pick { ..found, is_sliver: true }
    } else {
      best else break
    }

    now[next.cell] = terms.planting.cover
    picks.push(next)
  }

  picks
}

fn water_terms(basin: Basin, planting: Planting) -> Terms {
  Terms { is_own: all_of(basin), planting, question: for_water }
}

test "one wetland at the foot of a ramp holds all of its water, so the offer stops there" {
  expect make_offer(ramp(), List.filled(5, Cover.field), water_terms(ramp(), :wetland), 5)
    == [Pick { cell: 4, kept: 5 * 8400 }]
}

// The wetlands pass nothing on, so each of the three fields has only its own rain.
test "a tie goes to the topmost field, and then the leftmost" {
  basin = Basin.of(drainage_of(3, [0, 9, 0, 9, 9, 9, 0, 9, 0]), 99)
  covers = List.filled_by(9, cell => if cell is 2 | 6 | 8 { Cover.field } else { :wetland })
  expect make_offer(basin, covers, water_terms(basin, :strip), 25).map(pick => pick.cell)
    == [2, 6, 8]
}

// Three cells by three, where each corner is a low point that its neighbors drain to. A wetland
// there holds all that comes, so only the corners help.
fn corner_offer(spared: Spared, neighbors: [Cell] = []) -> List<(Cell, Bool)> {
  basin = Basin.of(drainage_of(3, [0, 9, 1, 9, 9, 9, 2, 9, 3]), 99)
  is_own = List.filled_by(9, cell => not neighbors.has(cell))
  terms = Terms { ..water_terms(basin, :wetland), is_own, takes_slivers: true }
  make_offer(basin, List.filled(9, Cover.field), terms, spared).map(it => (it.cell, it.is_sliver))
}

test "slivers come next, from the top left, and so do those that they leave" {
  // The last corner leaves 5 and 7, and 5 then leaves 4, which is above 7.
  expect corner_offer(25) == [
    (0, false), (2, false), (1, true), (6, false), (3, true), (8, false), (5, true), (4, true),
    (7, true),
  ]
}

test "a sliver is left once the spared land is used" {
  spared = each(1..=9)
  expect corner_offer(spared) == corner_offer(25)[..spared]
}

test "a neighbor's sliver is left, and the farm's own are still taken" {
  expect corner_offer(25, neighbors: [1, 5])
    == [(0, false), (2, false), (6, false), (3, true), (8, false), (7, true)]
}

test "an offer is what trying every field in turn gives" (
  seed: Int,
  rates: Rates?,
  storm: Storm,
  measure: Measure,
  planting: Planting,
  spared: Spared,
) {
  basin = Basin.of(rough_ground(seed), 4)
  covers = random_covers(seed, basin.sites.size)
    .map(cover => if cover == :strip { Cover.field } else { cover })
  terms = Terms {
    is_own: random_farm(seed, covers.size),
    planting,
    question: Question { rates: rates else Rates {}, storm, measure },
  }

  expect make_offer(basin, covers, terms, spared) == slow_offer(basin, covers, terms, spared)
}

// Nearly all of this land is the farm's fields, so that there are many slivers.
test "so is one that takes slivers, and planting it keeps back just its total" (
  seed: Int,
  rates: Rates?,
  storm: Storm,
  measure: Measure,
  planting: Planting,
  spared: Spared,
) {
  basin = Basin.of(rough_ground(seed), 4)
  var rng = random.new(seed +% 2)
  covers =
    random_covers(seed, basin.sites.size).map(it => if rng.below(6) > 0 { Cover.field } else { it })
  terms = Terms {
    is_own: covers.map(_ => rng.below(6) > 0),
    planting,
    question: Question { rates: rates else Rates {}, storm, measure },
    takes_slivers: true,
  }

  offer = make_offer(basin, covers, terms, spared)
  expect offer == slow_offer(basin, covers, terms, spared)
  planted = basin.plant(covers, offer.map(pick => pick.cell), planting.cover)
  left = [covers, planted].map(
    it => route(basin, it, terms.question.rates, storm).totals.leaving.of(measure)
  )
  expect left[0] - left[1] == offer.sum(pick => pick.kept)
}
