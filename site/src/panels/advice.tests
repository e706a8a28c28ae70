import test_tabs { css, open_tab }
import ../figures { area_text, share_text }
import ../helpers { bar_length, drawn, open_with, outcome, pinned, stroke }
import ../rules/grid { Cell }
import ../rules/land { Cover, CoverRates, Rates }
import ../rules/routing { route }
import ../rules/strips { rank_strips }
import ../rules/tracing { land_filtered }
import ../rules/wetlands { contrasting_spots, wetland_gains }
import ../valley/valley { Valley }

fn kept_in_cloudburst(cells: [Cell], cover: Cover) -> Int {
  planted = outcome(cells: cells, cover: cover, storm: :cloudburst)
  outcome(storm: :cloudburst).totals.leaving.soil - planted.totals.leaving.soil
}

test "the advice and its bars are for the storm that's chosen" with test_tabs {
  tab = open_tab("/")
  tab.click("Cloudburst 100 mm")
  best_wetland = kept_in_cloudburst([pinned(tab, "★")], :wetland)
  expect tab.texts(css(".choices b"))[0] == amount_text(best_wetland, :soil)

  tab.click("Strips")
  kept = [1, 5].map(rank => kept_in_cloudburst(drawn(tab, ".plot[data-rank='{rank}']"), :strip))
  expect tab.texts(css(".choices b"))[0] == amount_text(kept[0], :soil)
  expect bar_length(tab, ".choices li:first-child .bar") == 100.0
  expect bar_length(tab, ".choices li:last-child .bar") == F64(100 * kept[1] / kept[0])
}

test "the advice follows the valley, the paint, the storm, the rates and the aim" with test_tabs {
  set_time_limit(120s)
  teal = Valley.numbered(3)
  (basin, rates) = (
    teal.basin,
    Rates {
      wetland: CoverRates { ..Rates {}.wetland, holds: 900 },
      strip: CoverRates { ..Rates {}.strip, holds: 70 },
    },
  )
  wetland = teal.gauges[0].cell
  covers = basin.plant(teal.start, [wetland], :wetland)

  tab = open_with("Wetland")
  tab.type("Valley", "Teal Mere")
  stroke(tab, [wetland])
  tab.click("Steady rain 25 mm")
  tab.click("Rates")
  tab.type("Wetland holds", "900")
  tab.type("Grass strip holds", "70")
  tab.click("Apply")
  tab.click("Keep back water")

  spots =
    contrasting_spots(basin, covers, wetland_gains(basin, covers, rates, :steady_rain, :water))
  expect ["★", "=", "×"].map(label => pinned(tab, label)) == spots.map(spot => spot.cell)
  expect tab.texts(css(".choices b")) == spots.map(spot => amount_text(spot.kept, :water))

  tab.click("Strips")
  strips = rank_strips(basin, covers, rates, :steady_rain, :water)
  leaving = route(basin, covers, rates, :steady_rain).totals.leaving.water
  expect tab.texts(css(".choices b")) == strips[..5].map(strip => amount_text(strip.kept, :water))
  expect tab.texts(css(".choices small")) == strips[..5].map(strip => {
    filtered = area_text(land_filtered(basin, strip.cells).is_inside.count(it => it))
    "({share_text(strip.kept, leaving)}) for {area_text(strip.cells.size)}, filters {filtered}"
  })
}
