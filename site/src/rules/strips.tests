import ./samples { drainage_of, ramp, random_covers, rough_ground }

test "a long stream is cut into fives" {
  basin = Basin.of(drainage_of(8, [7, 6, 5, 4, 3, 2, 1, 0]), 2)
  expect stretches(basin) == [[7, 6, 5, 4, 3], [2, 1]]
}

test "each cell of a stream is in one stretch" (seed: Int) {
  basin = Basin.of(rough_ground(seed), 3)
  streams = basin.drainage.grid.cells().filter(cell => basin.sites[cell].place == :streamside)
  expect stretches(basin).flat_map(stretch => stretch).sorted() == streams
}

// Five fields shed 42,000 liters. Three shed 25,200, the strips add 4,200 each, the first holds
// 10,000, and the second holds its own 4,200.
expect rank_strips(ramp(), List.filled(5, Cover.field), Rates {}, :thunderstorm, :water)
  == [Proposal { cells: [4, 3], kept: 42_000 - 19_400 }]

expect rank_strips(
  ramp(),
  [:field, :field, :field, :forest, :pavement],
  Rates {},
  :thunderstorm,
  :soil,
).is_empty()

// Each strip sheds 4,200 liters where its field shed 8,400, and has room to hold 10,000. Only the
// highest has a hillside above it, from which it holds 5,800 more.
test "a full stretch of five fields is tried too, and beats a shorter one" {
  basin = Basin.of(drainage_of(8, [7, 6, 5, 4, 3, 2, 1, 0]), 2)
  expect rank_strips(basin, List.filled(8, Cover.field), Rates {}, :thunderstorm, :water) == [
    Proposal { cells: [7, 6, 5, 4, 3], kept: 5 * 8400 },
    Proposal { cells: [2, 1], kept: 2 * 8400 + 5800 },
  ]
}

test "no field is in two proposals" (seed: Int, measure: Measure) {
  basin = Basin.of(rough_ground(seed), 3)
  covers = random_covers(seed, basin.sites.size)
  cells = rank_strips(basin, covers, Rates {}, :cloudburst, measure).flat_map(it => it.cells)
  expect Set.of(cells).size == cells.size
}

test "a stretch is shorter than five only where its stream begins" (seed: Int) {
  basin = Basin.of(rough_ground(seed), 3)
  for stretch in stretches(basin).filter(it => it.size < 5) {
    above = basin.drainage.feeders(stretch[stretch.size - 1])
    expect above.all(cell => basin.sites[cell].place != :streamside)
  }
}
