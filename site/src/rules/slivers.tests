import ./samples { drainage_of, hollow }

// On level ground, four cells by three, that's all fields but for some grass strip.
fn slivers_of(taken: [Cell], grass: [Cell] = []) -> List<Cell> {
  covers = List.filled_by(12, cell => if grass.has(cell) { Cover.strip } else { :field })
  slivers_between(Basin.of(drainage_of(4, List.filled(12, 0)), 99), covers, taken)
}

test "a sliver has taken cells to its left and right, or above and below" {
  expect slivers_of([6, 4]) == [5] and slivers_of([3, 11]) == [7]
  expect slivers_of([10, 8, 2, 0]) == [1, 4, 6, 9]
  expect slivers_of([1, 4, 6, 9]) == [5]
}

test "a diagonal, a corner, a wider gap or the map's edge makes no sliver" {
  expect slivers_of(each([], [1], [0, 10], [2, 8], [1, 4], [4, 7])) == []
}

test "the end of one row isn't beside the start of the next" {
  expect slivers_of(each([2, 4], [3, 5])) == []
}

test "earlier paint makes no sliver, and only a field that's left is one" {
  expect slivers_of([4], grass: [6]) == []
  expect slivers_of([4, 6], grass: [5]) == []
  expect slivers_of([4, 5, 6]) == []
}

test "a pond isn't a sliver, though the map has a field under it" {
  expect slivers_between(hollow(), List.filled(15, Cover.field), [2, 12, 3, 13]) == [8]
}
