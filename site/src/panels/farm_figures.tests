import test_tabs { BrowserTab, css }
import ../helpers {
  cell_at, clear_valley, drawn, exactly_leaving, farm_land, first_farm, mark_block, open_farm,
  rename, stroke,
}

with test_tabs

expect effect_text(Kept { soil: 5, water: -7 }) == "keeps back 5 g of soil, but adds 7 L of water"
expect effect_text(Kept { soil: -5, water: 7 }) == "keeps back 7 L of water, but adds 5 g of soil"
expect effect_text(Kept { soil: 0, water: -7 }) == "adds 0 kg of soil and 7 L of water"
expect effect_text(Kept { soil: 5, water: 0 }) == "keeps back 5 g of soil and 0 m³ of water"

// Chooses a farm, and reads one of its figures.
fn figure(tab: BrowserTab, farm: Str, part: Str) -> Text {
  tab.type("Farm", farm)
  tab.texts(css(".farm .{part}"))[0]
}

test "a farm has its own area and figures, and the totals are still the whole valley's" {
  tab = open_farm()
  expect tab.texts(css(".farm :is(h2, b, dd)")) == [
    "Farm 1",
    "130 cells, 5.20 ha",
    "4,486 kg",
    "1,092 m³",
    "4,486 kg",
    "1,092 m³",
    "Its paint keeps back nothing.",
  ]
  expect tab.has_text(css(".farm"), "different farms' figures needn't add up")
  expect tab.texts(css(".headline .big"))[0] == "39,014 kg"
  expect figure(tab, "Farm 4", "area") == "0 cells, 0.00 ha"
  tab.type("Farm", "Whole valley")
  expect tab.count(css(".farm")) == 0
}

test "paint that does harm adds, and two farms' figures needn't add up to the valley's" {
  set_time_limit(120s)
  tab = open_farm()
  mark_block(tab, "Farm 2", (40, 45), (5, 13))
  expect figure(tab, "Farm 1", "area") == "121 cells, 4.84 ha"
  expect figure(tab, "Farm 2", "area") == "54 cells, 2.16 ha"
  tab.click("Field")
  stroke(tab, [cell_at(40, 7)])
  expect figure(tab, "Farm 2", "kept") == "Its paint adds 50 kg of soil and 6.8 m³ of water."
  expect figure(tab, "Farm 1", "kept") == "Its paint keeps back nothing."

  tab.click("Undo")
  tab.click("Wetland")
  for cell in [cell_at(44, 11), cell_at(45, 15)] { stroke(tab, [cell]) }
  expect figure(tab, "Farm 1", "kept").starts_with("Its paint keeps back 1,387 kg of soil and ")
  expect figure(tab, "Farm 2", "kept").starts_with("Its paint keeps back 1,279 kg of soil and ")
  expect amount_text(39_014_200 - exactly_leaving(tab, :soil), :soil) == "2,878 kg"
}

test "a farm outlasts Start over and a reload" {
  set_time_limit(120s)
  tab = open_farm()
  rename(tab, "Alder Farm")
  tab.type("Farm", "Farm 2")
  tab.click("Unmark")
  stroke(tab, [cell_at(45, 10)])
  expect figure(tab, "Alder Farm", "area") == "130 cells, 5.20 ha"
  mark_block(tab, "Farm 2", (45, 45), (10, 10))
  expect figure(tab, "Alder Farm", "area") == "129 cells, 5.16 ha"
  tab.click("Undo")
  expect figure(tab, "Alder Farm", "area") == "130 cells, 5.20 ha"

  tab.click("Wetland")
  stroke(tab, [cell_at(45, 15)])
  clear_valley(tab)
  tab.reload()
  expect tab.value("Farm") == ""
  tab.type("Valley", "Otter Dale")
  expect Farm.all.all(farm => farm_land(tab, farm).is_empty())
  tab.type("Valley", "Heron Vale")

  tab.type("Farm", "Alder Farm")
  expect tab.texts(css(".farm :is(h2, b, dd)")) == [
    "Alder Farm",
    "130 cells, 5.20 ha",
    "4,486 kg",
    "1,092 m³",
    "4,486 kg",
    "1,092 m³",
    "Its paint keeps back nothing.",
  ]
  expect drawn(tab, ".chosen") == first_farm
}
