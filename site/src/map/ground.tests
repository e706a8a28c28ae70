import test_tabs { open_tab }
import ../helpers { drawn, first_valley }

test "each cover is drawn where the starting map has it" with test_tabs {
  tab = open_tab("/")
  start = first_valley.start
  for cover in [Cover.forest, Cover.pavement, Cover.wetland, Cover.strip] {
    expect drawn(tab, ".cover-{cover.name}")
      == map_grid.cells().filter(cell => start[cell] == cover)
  }
}
