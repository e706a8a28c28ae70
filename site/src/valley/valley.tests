test "a valley has ponds, gauges on its streams, and one river that drains most of it" {
  valley = Valley.numbered(each(1..=12))
  (drainage, sites) = (valley.basin.drainage, valley.basin.sites)
  expect sites.any(site => site.place is :pond_outlet(_))
  expect valley.gauges.all(gauge => sites[gauge.cell].place == :streamside)
  expect drainage.catchment_sizes()[valley.gauges[3].cell] > 2000

  // Each of the others measures its own land, and all of them feed the mouth.
  for gauge in valley.gauges[..3] {
    path = drainage.path_from(gauge.cell)
    expect valley.gauges.filter(other => path.has(other.cell)) == [gauge, valley.gauges[3]]
  }
}

test "a valley starts with every cover but grass strips" {
  start = Valley.numbered(each(1..=12)).start
  expect Cover.all.filter(cover => start.has(cover)) == [:forest, :field, :pavement, :wetland]
}
