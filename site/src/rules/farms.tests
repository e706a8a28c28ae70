import ./samples { hollow }

const unowned = List<Farm?>.filled(15, none)

fn brushed(cells: [Int]) -> List<Bool> { List.filled_by(15, cell => cells.has(cell)) }

test "marking takes a neighbor's cells and skips a pond, and unmarking frees only the farm's own" {
  first = Farm.one.mark(hollow(), unowned, brushed([5, 6, 7, 8, 9]))
  expect first[5..10] == [Farm.one, none, none, Farm.one, Farm.one]
  second = Farm.two.mark(hollow(), first, brushed([8]))
  expect second[5..10] == [Farm.one, none, none, Farm.two, Farm.one]
  expect Farm.one.unmark(second, brushed([8, 9]))[5..10] == [Farm.one, none, none, Farm.two, none]
}
