import ../valley/valley { map_grid }

const square = Grid { columns: 10, rows: 10 }

test "labels keep off each other, and on the map" {
  expect place_labels(square, [55, 55, 9]) == [35, 75, 28]
}

test "two pins on one cell of the map's edge each get a label of their own" {
  expect place_labels(square, [59, 59]) == [57, 38]
}

test "four gauges and five strips on one cell all find room near it, even in a corner" {
  foot: Cell = each(0, 30, 59, 1230, 1259, 2399)
  for label in place_labels(map_grid, List.filled(9, foot)) {
    expect (label % 60 - foot % 60).abs() <= 7 and (label / 60 - foot / 60).abs() <= 7
  }
}

// The page passes each picked cell as a foot, and up to six of them a second time.
test "four gauges and the largest offer find room, though none of their cells are near another" {
  feet: List<Cell> = List.filled_by(35, at => (2 + 5 * (at / 7)) * 60 + 2 + 5 * (at % 7))
  expect place_labels(map_grid, feet).size == 35
}
