import ./land { Rates, Storm }
import ./routing { route }
import ./runoff { Measure }
import ./samples {
  all_of, drainage_of, for_soil, for_water, ramp, random_covers, random_farm, rough_ground,
}

test "a stretch can begin and end anywhere on a stream, and has up to five cells" {
  basin = Basin.of(drainage_of(8, [7, 6, 5, 4, 3, 2, 1, 0]), 2)
  expect stretches(basin).size == 7 + 6 + 5 + 4 + 3
  expect stretches(basin)[..6] == [[1], [1, 2], [1, 2, 3], [1, 2, 3, 4], [1, 2, 3, 4, 5], [2]]
}

// Five fields shed 42,000 liters. Three shed 25,200, the strips add 4,200 each, the first holds
// 10,000, and the second holds its own 4,200.
expect rank_strips(ramp(), List.filled(5, Cover.field), all_of(ramp()), for_water)
  == [Proposal { cells: [3, 4], kept: 42_000 - 19_400 }]

expect rank_strips(ramp(), [:field, :field, :field, :forest, :pavement], all_of(ramp()), for_soil)
  .is_empty()

// Each strip sheds 4,200 liters where its field shed 8,400, and has room to hold 10,000. Only the
// highest has a hillside above it, from which it holds 5,800 more.
test "the best five fields come first, and then what's left of their stream" {
  basin = Basin.of(drainage_of(8, [7, 6, 5, 4, 3, 2, 1, 0]), 2)
  expect rank_strips(basin, List.filled(8, Cover.field), all_of(basin), for_water) == [
    Proposal { cells: [1, 2, 3, 4, 5], kept: 5 * 8400 + 5800 },
    Proposal { cells: [6, 7], kept: 2 * 8400 },
  ]
}

// The stream's second cell is on the level, so it loses no soil, and has no hillside to filter.
test "a field that would add nothing to a strip isn't given up" {
  proposals = rank_strips(ramp(), List.filled(5, Cover.field), all_of(ramp()), for_soil)
  expect proposals.map(it => it.cells) == [[3]]
}

test "no field is in two proposals" (seed: Int, measure: Measure) {
  basin = Basin.of(rough_ground(seed), 3)
  covers = random_covers(seed, basin.sites.size)
  question = Question { rates: Rates {}, storm: :cloudburst, measure }
  cells = rank_strips(basin, covers, all_of(basin), question).flat_map(it => it.cells)

  expect Set.of(cells).size == cells.size
}

test "each figure is what planting the strip and routing the whole storm again gives" (
  seed: Int,
  rates: Rates,
  storm: Storm,
  measure: Measure,
) {
  basin = Basin.of(rough_ground(seed), 3)
  covers = random_covers(seed, basin.sites.size)
  leaving = route(basin, covers, rates, storm).totals.leaving.of(measure)
  for proposal in rank_strips(basin, covers, all_of(basin), Question { rates, storm, measure }) {
    planted = route(basin, basin.plant(covers, proposal.cells, :strip), rates, storm)
    expect proposal.kept == leaving - planted.totals.leaving.of(measure)
  }
}

// The two that the farm has keep back 8,400 liters each, and the higher one 5,800 more.
test "a neighbor's field in a run of bank is a gap" {
  basin = Basin.of(drainage_of(8, [7, 6, 5, 4, 3, 2, 1, 0]), 2)
  is_own = List.filled_by(8, cell => cell is 1 | 5)
  expect rank_strips(basin, List.filled(8, Cover.field), is_own, for_water)
    == [Proposal { cells: [1, 5], kept: 2 * 8400 + 5800 }]
}

test "a farm's strips are on its own fields, and are judged by what leaves the map" (
  seed: Int,
  measure: Measure,
) {
  basin = Basin.of(rough_ground(seed), 3)
  (covers, is_own) = (random_covers(seed, basin.sites.size), random_farm(seed, basin.sites.size))
  leaving = route(basin, covers, Rates {}, :cloudburst).totals.leaving.of(measure)
  question = Question { rates: Rates {}, storm: :cloudburst, measure }
  for proposal in rank_strips(basin, covers, is_own, question) {
    expect proposal.cells.all(cell => is_own[cell] and covers[cell] == :field)
    planted = route(basin, basin.plant(covers, proposal.cells, :strip), Rates {}, :cloudburst)
    expect proposal.kept == leaving - planted.totals.leaving.of(measure)
  }
}
