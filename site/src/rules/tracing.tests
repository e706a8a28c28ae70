import ./land { Cover, CoverRates, Rates }
import ./routing { route }
import ./samples { rough_ground }

// Only pavement loses soil, and only a strip holds any, so soil is a dye that shows whose runoff
// the strip gets. Level ground loses none, so it can't be dyed.
test "a strip holds soil from each other cell in its outline, and from none outside" (seed: Int) {
  basin = Basin.of(rough_ground(seed), 4)
  cells = basin.drainage.grid.cells()
  strip = cells.filter(cell => basin.sites[cell].place == :streamside and cell % 3 != 0)
  if strip.is_empty() { return }

  clean = CoverRates { soaks: 0, sheds: 100, erodes: 0, holds: 0, traps: 0 }
  rates = Rates {
    field: clean,
    pavement: CoverRates { ..clean, erodes: 50_000 },
    strip: CoverRates { ..clean, traps: 100 },
    pond_room: 0,
    pond_traps: 0,
  }

  planted = basin.plant(List.filled(cells.size, Cover.field), strip, :strip)
  for cell, is_inside in land_filtered(basin, strip).is_inside {
    if strip.has(cell) {
      expect is_inside
    } else if basin.sites[cell].slope > 0 {
      dyed = route(basin, basin.plant(planted, [cell], :pavement), rates, :shower)
      expect is_inside == strip.any(bank => dyed.flows[bank].held.soil > 0)
    }
  }
}
