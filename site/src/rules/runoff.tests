// A thunderstorm drops 50 mm on 400 square meters, which is 20,000 liters.
fn in_thunderstorm(
  place: Place,
  cover: Cover,
  inflow: Inflow = Inflow {},
  slope: Amount = 5,
) -> Flow {
  flow_through(Site { place, slope }, cover, Rates {}, :thunderstorm, inflow)
}

// With the 16,200 liters that a wetland sheds, this makes a million.
const muddy = Load { water: 983_800, soil: 1_000_000 }

test "a field sheds half of the rain after the first 8 mm, with more soil where it's steep" {
  flow = in_thunderstorm(:hillside, :field)
  expect flow.soaked == 11_600 and flow.out == Load { water: 8400, soil: 25_200 }
  expect in_thunderstorm(:hillside, :field, slope: 10).out == Load { water: 8400, soil: 50_400 }
}

test "a forest soaks up all of a shower" {
  flow = flow_through(Site { place: :hillside, slope: 5 }, :forest, Rates {}, :shower, Inflow {})
  expect flow == Flow { soaked: 4800 }
}

test "a strip holds 25 mm, and filters 60% of the soil from the rest" {
  inflow = Inflow { overland: Load { water: 95_800, soil: 99_580 }, stream: muddy }
  flow = in_thunderstorm(:streamside, :strip, inflow)
  expect flow.shed == Load { water: 4200, soil: 420 }
  expect flow.held == Load { water: 10_000, soil: 10_000 + 54_000 }
}

test "a wetland takes in the stream, but part of a large one rushes through" {
  flow = in_thunderstorm(:streamside, :wetland, Inflow { stream: muddy })
  expect flow.held == Load { water: 160_000, soil: 160_000 + 280_000 }
  expect flow.out == Load { water: 840_000, soil: 560_000 }
}

test "a pond spills only once it's full, whatever is painted under it" {
  cover = each(Cover.all)
  inflow = Inflow { stream: Load { water: 80_000, soil: 1000 } }
  expect in_thunderstorm(:pond_outlet(1_000_000), cover, inflow).out == Load {}
  expect in_thunderstorm(:pond_outlet(400_000), cover, inflow).out
    == Load { water: 60_000, soil: 300 }
}

// With the outlet's own 20,000 liters of rain, 100,000 come to a hollow of 200,000.
fn spilled(pond_room: Percent, pond_traps: Percent) -> Load {
  site = Site { place: :pond_outlet(200_000), slope: 0 }
  inflow = Inflow { stream: Load { water: 80_000, soil: 1000 } }
  flow_through(site, :field, Rates { pond_room, pond_traps }, :thunderstorm, inflow).out
}

test spilled {
  0, 0   => Load { water: 100_000, soil: 1000 }
  30, 0  => Load { water: 40_000, soil: 400 }
  30, 75 => Load { water: 40_000, soil: 100 }
  0, 100 => Load { water: 100_000, soil: 0 }
  50, 0  => Load { water: 0, soil: 0 }
  100, 0 => Load { water: 0, soil: 0 }
}
