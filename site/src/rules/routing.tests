import ./samples { ramp, random_covers, rough_ground }

test "five fields send all that they shed off the map" {
  totals = route(ramp(), List.filled(5, Cover.field), Rates {}, :thunderstorm).totals
  expect totals.rain == 100_000 and totals.soaked == 58_000 and totals.held == Load {}
  expect totals.leaving == Load { water: 42_000, soil: 4 * 25_200 }
}

test "a wetland at the bottom holds everything, and one at the top only its own rain" {
  low = route(ramp(), [:field, :field, :field, :field, :wetland], Rates {}, :thunderstorm)
  high = route(ramp(), [:wetland, :field, :field, :field, :field], Rates {}, :thunderstorm)
  expect low.totals.leaving == Load {}
  expect high.totals.leaving == Load { water: 4 * 8400, soil: 3 * 25_200 }
}

test "a strip catches what comes over the ground, and not what's in the stream" {
  above = route(ramp(), [:field, :field, :field, :strip, :field], Rates {}, :thunderstorm)
  below = route(ramp(), [:field, :field, :field, :field, :strip], Rates {}, :thunderstorm)
  expect above.totals.held.water == 10_000
  expect below.totals.held == Load { water: 4200, soil: 0 }
}

test "soil never moves without water" (seed: Int, rates: Rates, storm: Storm) {
  basin = Basin.of(rough_ground(seed), 5)
  for flow in route(basin, random_covers(seed, basin.sites.size), rates, storm).flows {
    expect flow.out.water > 0 or flow.out.soil == 0
  }
}
