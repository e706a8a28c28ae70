import ./samples { drainage_of, hollow, ramp, rough_ground }

test "a stream begins where enough land drains" {
  expect ramp().sites.map(site => site.place == :streamside) == [false, false, false, true, true]
  expect ramp().sites.map(site => site.slope) == [5, 5, 5, 5, 0]
}

test "a pond's outlet knows the whole hollow, and a stream runs on from it" {
  expect hollow().sites[5..10].map(site => site.place)
    == [:hillside, :pond, :pond_outlet((3 + 4) * 400), :streamside, :streamside]
}

test "a slope to a corner is gentler, and a cliff counts as 20%" {
  basin = Basin.of(drainage_of(2, [0, 2000, 9000, 2000]), 99)
  expect basin.sites.map(site => site.slope) == [0, 10, 20, 8]
}

test "planting across a pond changes only the land" {
  planted = hollow().plant(List.filled(15, Cover.field), [5, 6, 7, 8], :wetland)
  expect planted[5..10] == [:wetland, :field, :field, :wetland, :field]
}

test "streams are just where enough land drains, or a pond lies upstream" (seed: Int) {
  drainage = rough_ground(seed)
  for cell, site in Basin.of(drainage, 4).sites {
    land = drainage.grid.cells().filter(above => drainage.path_from(above).has(cell))
    has_stream = land.size >= 4 or land.any(above => drainage.is_pond(above))
    expect (site.place == :streamside) == (has_stream and not drainage.is_pond(cell))
  }
}

test "each outlet has the volume of its own hollow, and of no other" (seed: Int) {
  drainage = rough_ground(seed)
  sites = Basin.of(drainage, 4).sites
  var liters = List.filled(sites.size, 0)
  for cell in drainage.grid.cells().filter(it => drainage.is_pond(it)) {
    outlet = drainage.path_from(cell).first_where(step => sites[step].place != :pond)
      else panic("a pond has an outlet")
    liters[outlet] += 400 * (drainage.levels[cell] - drainage.heights[cell])
  }

  expect sites.map(site => if site.place is :pond_outlet(volume) { volume } else { 0 }) == liters
}

test "a pond that spills into another doesn't add to its volume" {
  rim = List.filled(6, 9)
  basin = Basin.of(drainage_of(6, rim + [9, 4, 7, 1, 3, 2] + rim), 99)
  expect basin.sites[7..10].map(site => site.place)
    == [:pond_outlet(3 * 400), :streamside, :pond_outlet(2 * 400)]
}
