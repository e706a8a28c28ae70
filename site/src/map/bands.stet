// Sorts amounts into a few bands, for a shaded layer and its legend.

const band_count = 5

// Where each band begins. Those are the largest round numbers that `most` reaches.
pub fn band_floors(most: Int) -> List<Int> {
  var floors = List<Int>(), power = 1
  while power <= most {
    floors.append([power, 2 * power, 5 * power].filter(floor => floor <= most))
    power *= 10
  }

  floors[max(floors.size - band_count, 0)..]
}

expect band_floors(2435) == [100, 200, 500, 1000, 2000]
expect band_floors(5) == [1, 2, 5]
expect band_floors(0).is_empty() and band_floors(-7).is_empty()
