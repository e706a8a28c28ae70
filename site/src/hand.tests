import random
import test_tabs
import ./helpers {
  cell_at, drawn, first_valley, headline, hold_stroke, open_with, painted_strips, point_at, stroke,
  surface,
}

with test_tabs

test "a quick stroke leaves no gaps, and is one step to undo and redo" {
  tab = open_with("Grass strip")
  stroke(tab, [61, 64, 184])
  expect painted_strips(tab) == [61, 62, 63, 64, 124, 184]
  tab.click("Undo")
  expect painted_strips(tab).is_empty() and tab.is_disabled("Undo")
  tab.click("Redo")
  expect painted_strips(tab).size == 6 and tab.is_disabled("Redo")
}

test "the cursor shows the cells that a press will paint, and moving alone paints nothing" {
  tab = open_with("Grass strip")
  tab.click("Three cells wide")
  point_at(tab, 62)
  covered = drawn(tab, ".cursor")
  expect covered == [1, 2, 3, 61, 62, 63, 121, 122, 123] and painted_strips(tab).is_empty()
  stroke(tab, [62])
  point_at(tab, 70)
  expect painted_strips(tab) == covered
}

test "a stroke that leaves the map and comes back doesn't cut across it" {
  tab = open_with("Grass strip")
  hold_stroke(tab, [cell_at(0, 5)])
  tab.point_at(surface, -0.5, 6.5)
  point_at(tab, cell_at(0, 9))
  tab.point_at(surface, -0.5, 9.5)
  tab.pointer_up()
  expect painted_strips(tab) == [cell_at(0, 5), cell_at(0, 8), cell_at(0, 9)]
    and tab.is_enabled("Undo")
}

test "a quick stroke that runs off the map paints right up to the edge" {
  tab = open_with("Grass strip")
  hold_stroke(tab, [cell_at(56, 5)])
  tab.point_at(surface, 62.5, 5.5)
  tab.pointer_up()
  expect painted_strips(tab) == [56, 57, 58, 59].map(column => cell_at(column, 5))
}

// The strokes begin near every edge and corner, and wander on and off the map in long jumps along
// rows, columns and diagonals.
test "wherever a stroke goes, it paints just the cells that it passes over" {
  set_time_limit(120s)
  tab = open_with("Grass strip")
  tab.resize(1600, 800)
  var rng = random.new(1)
  for (left, top) in [(2, 2), (30, 2), (57, 2), (57, 20), (57, 37), (30, 37), (2, 37), (2, 20)] {
    var column = left, row = top, passed = Set.of([cell_at(left, top)])
    hold_stroke(tab, [cell_at(left, top)])
    for _ in 0..6 {
      (across, down) = (rng.between(-1, 1), rng.between(-1, 1))
      for _ in 0..rng.between(4, 9) {
        if not (-3 <= column + across <= 62 and -3 <= row + down <= 42) { break }
        column += across
        row += down
        if map_grid.cell_at(column, row) is some(cell) { passed.add(cell) }
      }

      tab.point_at(surface, F64(column) + 0.5, F64(row) + 0.5)
    }

    tab.pointer_up()
    expect painted_strips(tab) == map_grid.cells()
      .filter(cell => passed.has(cell) and not first_valley.basin.drainage.is_pond(cell))
    tab.press("ctrl+z")
  }
}

test "a pond can't be painted, and trying leaves nothing to undo" {
  tab = open_with("Grass strip")
  stroke(tab, [drawn(tab, ".ponds")[0]])
  expect painted_strips(tab).is_empty() and tab.is_disabled("Undo")
}

test "erasing puts back the starting cover" {
  tab = open_with("Pavement")
  wood = first_valley.start.find(:forest) else panic("the valley has a wood")
  stroke(tab, [wood])
  expect drawn(tab, ".cover-pavement").has(wood) and not drawn(tab, ".cover-forest").has(wood)
  tab.click("Erase")
  stroke(tab, [wood])
  expect drawn(tab, ".cover-forest").has(wood) and tab.is_disabled("Start over")
}

test "the widest brush in a corner paints and erases just the 13 cells that are on the map" {
  tab = open_with("Forest")
  tab.click("Seven cells wide")
  stroke(tab, [cell_at(0, 0)])
  expect headline(tab) == "0.52 ha, 38,799 kg"
  tab.click("Erase")
  stroke(tab, [cell_at(0, 0)])
  expect headline(tab) == "0.00 ha, 39,014 kg"
}

test "the map can be painted with the keys alone" {
  tab = open_with("Forest")
  tab.focus(surface)
  for key in ["5", "right", "enter", "shift+up", "space"] { tab.press(key) }
  for _ in 0..4 { tab.press("shift+up") }
  tab.press("enter")
  expect painted_strips(tab) == [cell_at(31, 0), cell_at(31, 15), cell_at(31, 20)]
}

test "the cursor goes left and down too, and the keys undo and redo" {
  tab = open_with("Grass strip")
  tab.focus(surface)
  for key in ["left", "enter", "shift+down", "enter", "ctrl+z"] { tab.press(key) }
  expect painted_strips(tab) == [cell_at(29, 20)]
  tab.press("ctrl+shift+z")
  expect painted_strips(tab) == [cell_at(29, 20), cell_at(29, 25)]
}
