import ./land { Rates, Storm }
import ./routing { route }
import ./runoff { Measure }
import ./samples { all_of, for_water, hollow, ramp, random_covers, rough_ground }

test "a wetland keeps back the runoff of its own field and all those above it" {
  covers = List.filled(5, Cover.field)
  gains = wetland_gains(ramp(), covers, for_water)

  expect gains == [8400, 16_800, 25_200, 33_600, 42_000]
  expect contrasting_spots(ramp(), covers, all_of(ramp()), gains).map(spot => spot.cell)
    == [4, 2, 0]
  expect contrasting_spots(ramp(), List.filled(5, Cover.forest), all_of(ramp()), gains).is_empty()
}

test "each gain is what routing the whole storm again gives" (
  seed: Int,
  rates: Rates,
  storm: Storm,
  measure: Measure,
) {
  basin = Basin.of(rough_ground(seed), 5)
  covers = random_covers(seed, basin.sites.size)
  leaving = route(basin, covers, rates, storm).totals.leaving.of(measure)
  for cell, gain in wetland_gains(basin, covers, Question { rates, storm, measure }) {
    var painted = copy covers
    painted[cell] = :wetland
    expect gain == leaving - route(basin, painted, rates, storm).totals.leaving.of(measure)
  }
}

test "a pond is never the best, the typical or the worst place, though a field lies under it" {
  covers = List.filled(15, Cover.field)
  var gains = List.filled_by(15, cell => cell + 1)
  gains[6] = 99
  gains[7] = 0
  expect contrasting_spots(hollow(), covers, all_of(hollow()), gains).map(spot => spot.cell)
    == [14, 8, 0]
  expect contrasting_spots(hollow(), covers, all_of(hollow()), gains.map(gain => gain / 99))
    .is_empty()
}

test "at most half of the fields beat the typical one, and at most half fall short of it" (
  gains: [i8; 15],
  is_wooded: [Bool; 15],
) {
  covers = is_wooded.map(it => if it { Cover.forest } else { Cover.field })
  fields = [0, 1, 2, 3, 4, 5, 8, 9, 10, 11, 12, 13, 14].filter(cell => not is_wooded[cell])
  if contrasting_spots(hollow(), covers, all_of(hollow()), gains.map(gain => Int(gain)))
      is [_, typical, _] {
    expect 2 * fields.count(cell => gains[cell] > typical.kept) <= fields.size
    expect 2 * fields.count(cell => gains[cell] < typical.kept) <= fields.size
  }
}

test "a farm's best, typical and worst places are among its own fields" {
  (covers, gains) = (List.filled(5, Cover.field), [0, 2, 3, 4, 5])
  spots = contrasting_spots(ramp(), covers, [false, true, true, true, false], gains)
  expect spots.map(spot => spot.cell) == [3, 2, 1]
  expect contrasting_spots(ramp(), covers, [true, false, false, false, false], gains).is_empty()
}
