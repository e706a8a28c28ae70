import ./samples { ramp, random_covers, rough_ground }

test "a wetland keeps back the runoff of its own field and all those above it" {
  covers = List.filled(5, Cover.field)
  gains = wetland_gains(ramp(), covers, Rates {}, :thunderstorm, :water)
  expect gains == [8400, 16_800, 25_200, 33_600, 42_000]
  expect contrasting_spots(ramp(), covers, gains).map(spot => spot.cell) == [4, 2, 0]
  expect contrasting_spots(ramp(), List.filled(5, Cover.forest), gains).is_empty()
}

test "each gain is what routing the whole storm again gives" (
  seed: Int,
  rates: Rates,
  storm: Storm,
  measure: Measure,
) {
  basin = Basin.of(rough_ground(seed), 5)
  covers = random_covers(seed, basin.sites.size)
  leaving = route(basin, covers, rates, storm).totals.leaving.of(measure)
  for cell, gain in wetland_gains(basin, covers, rates, storm, measure) {
    var painted = copy covers
    painted[cell] = :wetland
    expect gain == leaving - route(basin, painted, rates, storm).totals.leaving.of(measure)
  }
}
