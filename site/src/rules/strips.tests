import ./samples { drainage_of, ramp, rough_ground }

test "a long stream is cut into fives" {
  basin = Basin.of(drainage_of(8, [7, 6, 5, 4, 3, 2, 1, 0]), 2)
  expect stretches(basin) == [[7, 6, 5, 4, 3], [2, 1]]
}

test "each cell of a stream is in one stretch" (seed: Int) {
  basin = Basin.of(rough_ground(seed), 3)
  streams = basin.drainage.grid.cells().filter(cell => basin.sites[cell].place == :streamside)
  expect stretches(basin).flat_map(stretch => stretch).sorted() == streams
}

// Five fields shed 42,000 liters. Three shed 25,200, the strips add 4,200 each, the first holds
// 10,000, and the second holds its own 4,200.
expect rank_strips(ramp(), List.filled(5, Cover.field), Rates {}, :thunderstorm, :water)
  == [Proposal { cells: [4, 3], kept: 42_000 - 19_400 }]

expect rank_strips(
  ramp(),
  [:field, :field, :field, :forest, :pavement],
  Rates {},
  :thunderstorm,
  :soil,
).is_empty()
