import test_tabs { BrowserTab, css, open_tab }
import ./helpers {
  cell_at, drawn, first_valley, headline, open_farm, open_wide, overflowing, pinned, rename, stroke,
}

with test_tabs

fn percent_less_soil(tab: BrowserTab) -> F64 {
  change = tab.texts(css(".headline .change"))[0]
  change.replace("↓ ", "").replace("<", "").replace("%", "").to_float() else panic("soil went down")
}

test "a wetland on a hilltop does little and one on a stream much, as the help says" {
  tab = open_tab("/")
  tab.click("Help")
  expect tab.is_visible("Paint a wetland on a hilltop. It catches only the rain that falls on it.")
  tab.click("Close")

  // The valley rises to each corner of the map.
  stroke(tab, [cell_at(55, 38)])
  expect percent_less_soil(tab) < 1.0
  tab.click("Undo")
  stroke(tab, [first_valley.gauges[1].cell])
  expect percent_less_soil(tab) > 8.0
}

test "the example in README.md runs as shown" {
  set_time_limit(120s)
  tab = open_wide()
  expect headline(tab) == "0.00 ha, 39,014 kg"
  tab.click("Plant the typical place")
  expect headline(tab) == "0.04 ha, 38,944 kg" and percent_less_soil(tab) == 0.2
  tab.click("Undo")
  tab.click("Show the land that feeds the best place")
  expect tab.is_visible("best, fed by 2.56 ha") and drawn(tab, ".catchment").size == 64
  tab.click("Plant the best place")
  expect headline(tab) == "0.04 ha, 36,920 kg" and percent_less_soil(tab) == 5.4
  for button in ["Undo", "Clear the outline"] { tab.click(button) }

  tab.type("Farm", "Farm 1")
  for button in ["Mark", "Seven cells wide"] { tab.click(button) }
  stroke(tab, [pinned(tab, "B")])
  tab.click("Offer")
  tab.set_printing(true)
  expect tab.texts(css(".farm .area, .verdict"))
    == ["37 cells, 1.48 ha", "Wetland on 5 cells, 0.20 ha, would keep back 6,338 kg of soil."]
  expect tab.count(css(".pick")) == 5
  for part in [".covers", ".map .chosen", ".farm", ".verdict"] { expect tab.is_visible(css(part)) }
}

test "the page fits a phone, a tablet and a laptop" {
  tab = open_tab("/")
  tab.resize(each(360, 820, 1024), 800)
  tab.click("Cloudburst 100 mm")
  tab.click("Plant the best place")
  tab.click("Trace River mouth")
  for panel in Panel.all {
    tab.click(panel.label)
    expect overflowing(tab, ["html", ".sheet", ".gauges", ".gauges td"]) == []
  }
}

test "so does a farm with the widest name, with the largest offer and its help" {
  set_time_limit(120s)
  tab = open_farm()
  tab.resize(each(360, 820, 1024), 800)
  rename(tab, "W".repeat(30))
  tab.click("Cloudburst 100 mm")
  tab.click("Offer")
  tab.click("Plant the offer")
  tab.type("Land to spare", "Spare 25 cells, 1.00 ha")
  expect not tab.overflows_horizontally(css(".picks li"))
  tab.click("Leave no slivers")
  expect tab.count(css(".picks .sliver")) > 0
  expect not tab.overflows_horizontally(css(".picks li"))
  for panel in Panel.all {
    tab.click(panel.label)
    expect overflowing(tab, ["html", ".sheet", ".farm-bar", ".legend", "[role='tablist']"]) == []
  }

  tab.click("Help")
  expect tab.has_text(css("dialog"), "Tick “Leave no slivers”")
  expect tab.is_visible("To advise one landowner") and not tab.overflows_horizontally(css("dialog"))
}

test "random use never breaks the page" {
  set_time_limit(120s)
  tab = open_tab("/")
  tab.set_frame_rate(4)
  tab.run_random_steps(60)
}

test "nor does random use of a farm and its offer" {
  set_time_limit(120s)
  tab = open_farm()
  tab.click("Mark")
  tab.click("Offer")
  tab.set_frame_rate(4)
  tab.run_random_steps(40)
}
