import ./samples { drainage_of, hollow, ramp }

test "a stream begins where enough land drains" {
  expect ramp().sites.map(site => site.place == :streamside) == [false, false, false, true, true]
  expect ramp().sites.map(site => site.slope) == [5, 5, 5, 5, 0]
}

test "a pond's outlet knows the whole hollow, and a stream runs on from it" {
  expect hollow().sites[5..10].map(site => site.place)
    == [:hillside, :pond, :pond_outlet((3 + 4) * 400), :streamside, :streamside]
}

test "a slope to a corner is gentler, and a cliff counts as 20%" {
  basin = Basin.of(drainage_of(2, [0, 2000, 9000, 2000]), 99)
  expect basin.sites.map(site => site.slope) == [0, 10, 20, 8]
}

test "planting across a pond changes only the land" {
  planted = hollow().plant(List.filled(15, Cover.field), [5, 6, 7, 8], :wetland)
  expect planted[5..10] == [:wetland, :field, :field, :wetland, :field]
}
