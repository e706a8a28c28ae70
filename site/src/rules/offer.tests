import ./samples { all_of, drainage_of, ramp, random_covers, random_farm, rough_ground }

// Plants every cell in turn, and routes the whole storm again each time.
fn slow_offer(basin: Basin, covers: [Cover], terms: Terms, spared: Int) -> List<Pick> {
  var picks = List<Pick>(), now: List<Cover> = copy covers
  for _ in 0..spared {
    was = route(basin, now, terms.rates, terms.storm).totals.leaving.of(terms.measure)
    tried = basin.drainage.grid.cells()
      .filter(cell => terms.is_own[cell] and now[cell] == :field)
      .map(cell => {
        after =
          route(basin, basin.plant(now, [cell], terms.planting.cover), terms.rates, terms.storm)
        Pick { cell, kept: was - after.totals.leaving.of(terms.measure) }
      })

    grid = basin.drainage.grid
    best = tried
        .filter(it => it.kept > 0)
        .min_by(it => (-it.kept, grid.row_of(it.cell), grid.column_of(it.cell)))
      else break
    now[best.cell] = terms.planting.cover
    picks.push(best)
  }

  picks
}

fn for_water(basin: Basin, planting: Planting) -> Terms {
  Terms { is_own: all_of(basin), planting, rates: Rates {}, storm: :thunderstorm, measure: :water }
}

test "one wetland at the foot of a ramp holds all of its water, so the offer stops there" {
  expect make_offer(ramp(), List.filled(5, Cover.field), for_water(ramp(), :wetland), 5)
    == [Pick { cell: 4, kept: 5 * 8400 }]
}

// The wetlands pass nothing on, so each of the three fields has only its own rain.
test "a tie goes to the topmost field, and then the leftmost" {
  basin = Basin.of(drainage_of(3, [0, 9, 0, 9, 9, 9, 0, 9, 0]), 99)
  covers = List.filled_by(9, cell => if cell is 2 | 6 | 8 { Cover.field } else { :wetland })
  expect make_offer(basin, covers, for_water(basin, :strip), 25).map(pick => pick.cell) == [2, 6, 8]
}

test "an offer is what trying every field in turn gives" (
  seed: Int,
  rates: Rates?,
  storm: Storm,
  measure: Measure,
  planting: Planting,
  spared: Spared,
) {
  basin = Basin.of(rough_ground(seed), 4)
  covers = random_covers(seed, basin.sites.size)
    .map(cover => if cover == :strip { Cover.field } else { cover })
  terms = Terms {
    is_own: random_farm(seed, covers.size),
    planting,
    rates: rates else Rates {},
    storm,
    measure,
  }

  expect make_offer(basin, covers, terms, spared) == slow_offer(basin, covers, terms, spared)
}
