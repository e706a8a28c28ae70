import ./samples { hollow, ramp }

const unowned = List<Farm?>.filled(15, none)

fn brushed(cells: [Int]) -> List<Bool> { List.filled_by(15, cell => cells.has(cell)) }

test "marking takes a neighbor's cells and skips a pond, and unmarking frees only the farm's own" {
  first = Farm.one.mark(hollow(), unowned, brushed([5, 6, 7, 8, 9]))
  expect first[5..10] == [Farm.one, none, none, Farm.one, Farm.one]
  second = Farm.two.mark(hollow(), first, brushed([8]))
  expect second[5..10] == [Farm.one, none, none, Farm.two, Farm.one]
  expect Farm.one.unmark(second, brushed([8, 9]))[5..10] == [Farm.one, none, none, Farm.two, none]
}

// A field sheds 8,400 liters, and pavement 18,620. A wetland holds all that gets to it here.
test "a farm's paint is judged with its neighbors' paint left as it is" {
  start = List.filled(5, Cover.field)
  covers: List<Cover> = [:field, :wetland, :field, :wetland, :pavement]
  owners: List<Farm?> = [none, Farm.one, none, Farm.two, Farm.three]
  kept = Farm.all.map(
    farm => kept_by_paint(
      ramp(),
      covers,
      start,
      land_of(owners, farm),
      Rates {},
      :thunderstorm,
    ).water
  )
  expect kept == [0, 2 * 8400, 8400 - 18_620, 0, 0, 0]
}
