import test_tabs { css, open_tab }
import ../figures { area_text, share_text }
import ../helpers {
  bar_length, block, cell_at, drawn, first_farm, hold_stroke, mark_block, open_farm, open_with,
  outcome, pinned, set_rates, strip_plot, stroke,
}
import ../rules/grid { Cell }
import ../rules/land { Cover, CoverRates, Rates }
import ../rules/question { Question }
import ../rules/routing { route }
import ../rules/samples { all_of }
import ../rules/strips { rank_strips }
import ../rules/tracing { land_filtered }
import ../rules/wetlands { contrasting_spots, wetland_gains }
import ../valley/valley { Valley }

fn kept_in_cloudburst(cells: [Cell], cover: Cover) -> Int {
  planted = outcome(cells: cells, cover: cover, storm: :cloudburst)
  outcome(storm: :cloudburst).totals.leaving.soil - planted.totals.leaving.soil
}

test "the advice and its bars are for the storm that's chosen" with test_tabs {
  tab = open_tab("/")
  tab.click("Cloudburst 100 mm")
  best_wetland = kept_in_cloudburst([pinned(tab, "★")], :wetland)
  expect tab.texts(css(".choices b"))[0] == amount_text(best_wetland, :soil)

  tab.click("Strips")
  kept = [1, 5].map(rank => kept_in_cloudburst(strip_plot(tab, rank), :strip))
  expect tab.texts(css(".choices b"))[0] == amount_text(kept[0], :soil)
  expect bar_length(tab, ".choices li:first-child .bar") == 100.0
  expect bar_length(tab, ".choices li:last-child .bar") == F64(100 * kept[1] / kept[0])
}

test "the advice follows the valley, the paint, the storm, the rates and the aim" with test_tabs {
  set_time_limit(120s)
  teal = Valley.numbered(3)
  (basin, rates) = (
    teal.basin,
    Rates {
      wetland: CoverRates { ..Rates {}.wetland, holds: 900 },
      strip: CoverRates { ..Rates {}.strip, holds: 70 },
    },
  )
  wetland = teal.gauges[0].cell
  covers = basin.plant(teal.start, [wetland], :wetland)

  tab = open_with("Wetland")
  tab.type("Valley", "Teal Mere")
  stroke(tab, [wetland])
  tab.click("Steady rain 25 mm")
  set_rates(tab, [("Wetland holds", 900), ("Grass strip holds", 70)])
  tab.click("Keep back water")

  question = Question { rates, storm: :steady_rain, measure: :water }
  spots = contrasting_spots(basin, covers, all_of(basin), wetland_gains(basin, covers, question))
  expect ["★", "=", "×"].map(label => pinned(tab, label)) == spots.map(spot => spot.cell)
  expect tab.texts(css(".choices b")) == spots.map(spot => amount_text(spot.kept, :water))

  tab.click("Strips")
  strips = rank_strips(basin, covers, all_of(basin), question)

  leaving = route(basin, covers, rates, :steady_rain).totals.leaving.water
  expect tab.texts(css(".choices b")) == strips[..5].map(strip => amount_text(strip.kept, :water))
  expect tab.texts(css(".choices small")) == strips[..5].map(strip => {
    filtered = area_text(land_filtered(basin, strip.cells).is_inside.count(it => it))
    "({share_text(strip.kept, leaving)}) for {area_text(strip.cells.size)}, filters {filtered}"
  })
}

test "a farm's advice is on its own fields, and Show includes the neighbors' land" with test_tabs {
  set_time_limit(120s)
  tab = open_farm()
  expect tab.texts(css(".choices b")) == ["1,601 kg", "192 kg", "17 kg"]
  expect pinned(tab, "★") == cell_at(45, 17) and pinned(tab, "×") == cell_at(54, 7)
  expect first_farm.has(pinned(tab, "="))

  tab.click("Strips")
  expect tab.texts(css(".choices b")) == ["1,856 kg"]
  expect drawn(tab, ".plot") == block((45, 45), (13, 17))
  expect tab.texts(css(".choices small"))[0].ends_with(", filters 3.20 ha")
  tab.click("Show the land that feeds strip 1")
  land = drawn(tab, ".catchment")
  expect land.size == 80 and land.count(cell => not first_farm.has(cell)) == 25
}

test "choosing a farm shades no layer differently, and the whole valley's advice is as it was"
    with test_tabs {
  set_time_limit(120s)
  tab = open_farm()
  for layer in ["Runoff", "Soil loss", "Wetland value"] {
    tab.click(layer)
    tab.type("Farm", "Farm 1")
    shaded = drawn(tab, ".band-0")
    tab.type("Farm", "Whole valley")
    expect drawn(tab, ".band-0") == shaded
  }

  expect tab.texts(css(".choices b")) == ["2,094 kg", "71 kg", "0 kg"]
  tab.click("Strips")
  expect tab.texts(css(".choices b"))
    == ["2,566 kg", "1,863 kg", "1,608 kg", "1,592 kg", "1,297 kg"]
}

test "advice holds still while a farm is being marked" with test_tabs {
  set_time_limit(120s)
  tab = open_farm()
  tab.click(each("Wetlands", "Strips"))
  advice = tab.texts(css("[role='tabpanel']"))
  tab.click("Unmark")
  hold_stroke(tab, [cell_at(45, 17)])
  expect tab.texts(css(".farm .area")) == ["129 cells, 5.16 ha"]
  expect tab.texts(css("[role='tabpanel']")) == advice
  tab.pointer_up()
  expect tab.texts(css("[role='tabpanel']")) != advice
}

test "a panel with no advice says that the farm is empty, or that no field would help"
    with test_tabs {
  set_time_limit(120s)
  tab = open_with("Steady rain 25 mm")
  mark_block(tab, "Farm 3", (44, 50), (31, 36))
  for (panel, fields) in [("Wetlands", "field"), ("Strips", "field on a bank")] {
    tab.click(panel)
    for (farm, reason) in [
      ("Farm 3", "On Farm 3, no {fields} would help."),
      ("Farm 4", "Farm 4 is empty."),
    ] {
      tab.type("Farm", farm)
      expect tab.has_text(css(".no-advice"), reason)
      expect tab.count(css("button"), showing: "Plant") == 0
        and tab.texts(css(".pin text")).size == 4
    }
  }
}
