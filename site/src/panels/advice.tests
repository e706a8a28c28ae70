import test_tabs { css, open_tab }
import ../helpers { bar_length, drawn, outcome, pinned }
import ../rules/grid { Cell }
import ../rules/land { Cover }

fn kept_in_cloudburst(cells: [Cell], cover: Cover) -> Int {
  planted = outcome(cells: cells, cover: cover, storm: :cloudburst)
  outcome(storm: :cloudburst).totals.leaving.soil - planted.totals.leaving.soil
}

test "the advice and its bars are for the storm that's chosen" with test_tabs {
  tab = open_tab("/")
  tab.click("Cloudburst 100 mm")
  best_wetland = kept_in_cloudburst([pinned(tab, "★")], :wetland)
  expect tab.texts(css(".choices b"))[0] == amount_text(best_wetland, :soil)

  tab.click("Strips")
  kept = [1, 5].map(rank => kept_in_cloudburst(drawn(tab, ".plot[data-rank='{rank}']"), :strip))
  expect tab.texts(css(".choices b"))[0] == amount_text(kept[0], :soil)
  expect bar_length(tab, ".choices li:first-child .bar") == 100.0
  expect bar_length(tab, ".choices li:last-child .bar") == F64(100 * kept[1] / kept[0])
}
