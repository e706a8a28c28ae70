// The page as it's printed: its map, a farm's figures and advice, and the rates.
import test_tabs { BoundingBox, BrowserTab, css, in_row, open_tab }
import ./helpers {
  ask_for_offer, cell_at, drawn, first_farm, open_farm, open_plan, open_with, overflowing, point_at,
  rename, set_rates, stroke, surface,
}
import ./plan { Plan }
import ./rules/land { Cover, CoverRates }
import ./viewing { Layer }

with test_tabs

test "the handout outlines the traced land, and not what's under the mouse" {
  set_time_limit(120s)
  tab = open_with("Trace")
  stroke(tab, [cell_at(45, 17)])
  point_at(tab, cell_at(20, 17))
  expect tab.is_visible(css(".cursor"))

  // Paper has another layout, which takes the map from under the mouse.
  tab.set_printing(true)
  point_at(tab, cell_at(20, 17))
  expect not tab.is_visible(css(".cursor"))

  // These cells make 12.44 ha.
  expect tab.is_visible(css(".catchment")) and drawn(tab, ".catchment").size == 311
}

test "an offer's handout has its cells and pins, and no cursor that the keys moved" {
  set_time_limit(120s)
  tab = open_farm()
  tab.click("Offer")

  // On paper the map would come under the mouse, which would then take the cursor over.
  tab.hover(css("h1"))
  tab.press_in(surface, "shift+down")
  tab.set_printing(true)
  expect tab.is_visible(css(".pick")) and tab.is_visible(css(".pin.offer"))
  expect not tab.is_visible(css(".cursor"))
  tab.set_printing(false)
  expect tab.is_visible(css(".cursor"))
}

fn shapes_shown(tab: BrowserTab) -> List<BoundingBox> {
  tab.bounding_boxes(css(".map > svg > :not(defs)"))
}

test "with any tool, the map prints the same shapes wherever the mouse or the keys have been" {
  set_time_limit(120s)
  tab = open_farm()
  tab.click("Offer")
  tab.resize(718, 1047)
  tab.set_printing(true)
  untouched = shapes_shown(tab)
  for tool in ["1", "2", "3", "4", "5", "e", "t", "m", "u"] {
    tab.press(tool)
    point_at(tab, cell_at(50, 8))
    expect shapes_shown(tab) == untouched
    tab.hover(css("h1"))
    tab.press_in(surface, "shift+down")
    expect shapes_shown(tab) == untouched
  }
}

const key = css(".covers li")

test "a handout of the land use has a key to the covers, and keeps its legend" {
  set_time_limit(120s)
  tab = open_farm()
  stroke(tab, [cell_at(50, 12)])
  tab.click("Grass strip")
  stroke(tab, [cell_at(48, 6)])
  expect not tab.is_visible(key)
  tab.set_printing(true)
  expect tab.texts(key) == ["Forest", "Field", "Pavement", "Wetland", "Grass strip", "Pond"]
  expect tab.texts(css(".legend li")) == [
    "Wider streams carry more water",
    "The brown in them is soil",
    "Contours are 2 m apart",
    "Farm 1",
  ]
}

// These are what's inside the margins of A4 and US Letter, upright and sideways.
test "on any paper, each cover and the ponds have a swatch under the map, unless it's shaded" {
  set_time_limit(120s)
  tab = open_farm()
  for layer in Layer.all {
    tab.click(layer.label)
    tab.set_printing(true)
    expect tab.is_visible(css(".legend")) and tab.is_visible(key) == (layer == :land)
    tab.set_printing(false)
  }

  tab.click("Land use")
  tab.set_printing(true)

  // A swatch looks as the map does because it has the same class.
  looks = Cover.all.map(cover => (cover.label, "cover-{cover.name}")) + [("Pond", "ponds")]
  for (width, height) in [(718, 1047), (1047, 718), (739, 979), (979, 739)] {
    tab.resize(width, height)
    (sheet, map) = (tab.bounding_box(css("html")), tab.bounding_box(css(".map")))
    expect (map.width / map.height - 1.5).abs() < 0.01
    for (label, look) in looks {
      swatch = tab.bounding_box(in_row(label, css(".covers .{look}")))
      expect map.y + map.height < swatch.y and swatch.y + swatch.height < sheet.y + F64(height)
    }
  }
}

test "the chosen farm's name, figures and boundary are printed whichever panel is open" {
  set_time_limit(120s)
  tab = open_farm()
  rename(tab, "Alder Farm")
  tab.click("All the rain")
  tab.set_printing(true)
  expect tab.texts(css(".farm :is(h2, b, dd)")) == [
    "Alder Farm",
    "130 cells, 5.20 ha",
    "4,486 kg",
    "1,092 m³",
    "4,486 kg",
    "1,092 m³",
    "Its paint keeps back nothing.",
  ]
  expect tab.is_visible(css(".map .chosen")) and drawn(tab, ".chosen") == first_farm
  expect tab.texts(css(".legend li")).last() == "Alder Farm" and not tab.is_visible("Mark")
}

// These are the widths of A4 with wide margins and usual ones, US Letter, and A4 and A3 sideways.
test "a farm's handout has the advice in the right half, just under the farm's figures" {
  set_time_limit(120s)
  tab = open_farm()
  tab.click("Cloudburst 100 mm")
  tab.click("Offer")
  tab.click("Plant the offer")
  tab.type("Land to spare", "Spare 7 cells, 0.28 ha")
  tab.click("Leave no slivers")
  tab.click(each("Offer", "Wetlands", "Strips"))
  tab.set_printing(true)
  for width in [698, 718, 739, 1047, 1512] {
    tab.resize(width, 700)
    [gauges, farm, advice] = tab.bounding_boxes(css(".sheet")) else panic("there are three sheets")
    expect gauges.x + gauges.width < F64(width) / 2.0 < farm.x and gauges.y == farm.y
    expect advice.x == farm.x and advice.width == farm.width
    expect 0.0 < advice.y - (farm.y + farm.height) < 20.0
    expect overflowing(tab, [
      "html", ".sheet", ".headline", ".gauges", ".gauges td", "[role='tablist']",
    ]) == []
  }
}

test "the handout shows whether an offer leaves no slivers, and which cell is a sliver" {
  set_time_limit(120s)
  box = "Leave no slivers"
  tab = open_farm()
  ask_for_offer(tab, 7, "Grass strip")
  is_ticked = each(false, true)
  if is_ticked { tab.click(box) }
  tab.set_printing(true)
  expect tab.is_visible(css(".panel input")) and tab.is_checked(box) == is_ticked
  expect tab.has_text(css(".panel label"), box)
  expect tab.is_visible(css(".picks li:nth-child(7) .sliver")) == is_ticked
}

fn printed_rates(tab: BrowserTab) -> List<Text> {
  tab.set_printing(true)
  lines = tab.texts(css(".rates-note, .printed-rates li"))
  expect lines.all(line => tab.is_visible(line))
  tab.set_printing(false)
  lines
}

test "the handout says that the rates are the usual ones, or lists those that aren't" {
  set_time_limit(120s)
  tab = open_tab("/")
  expect printed_rates(tab) == ["Usual rates"] and not tab.is_visible("Usual rates")
  set_rates(tab, [("Field erodes", 6000), ("Room left in ponds (%)", 25)])
  expect printed_rates(tab) == [
    "Edited rates, listed below",
    "Field erodes: 6,000 g per m³ (usually 3,000)",
    "Room left in ponds: 25% (usually 10%)",
  ]
  tab.click("Rates")
  tab.click("Use the usual rates")
  tab.click("Apply")
  expect printed_rates(tab) == ["Usual rates"]
  set_rates(tab, [("Wetland holds", 2000)])
  expect printed_rates(tab)[1..] == ["Wetland holds: 2,000 mm (usually 400)"]
}

// All 27 rates, each with its unit.
fn spelled_out(rates: Rates) -> List<(Text, Int, Text)> {
  var lines = List<(Text, Int, Text)>()
  for cover in Cover.all {
    CoverRates { soaks, sheds, erodes, holds, traps } = rates.for_cover(cover)
    lines.append([
      ("{cover.label} soaks up", soaks, " mm"),
      ("{cover.label} sheds", sheds, "%"),
      ("{cover.label} erodes", erodes, " g per m³"),
      ("{cover.label} holds", holds, " mm"),
      ("{cover.label} traps", traps, "%"),
    ])
  }

  lines.push(("Room left in ponds", rates.pond_room, "%"))
  lines.push(("Soil that a full pond traps", rates.pond_traps, "%"))
  lines
}

fn expected_lines(rates: Rates) -> List<Text> {
  usual = spelled_out(Rates {})
  var lines = List<Text>()
  for at, (name, value, unit) in spelled_out(rates) {
    was = usual[at].1.with_commas() + if unit == "%" { "%" } else { "" }
    if value != usual[at].1 {
      lines.push("{name}: {value.with_commas()}{unit} (usually {was})")
    }
  }

  lines
}

test "whatever the rates are, just those that differ are listed" (rates: Rates) {
  expect edited_rates(rates).map(name => describe(name, rates)) == expected_lines(rates)
}

test "with all 27 rates edited, no line is cut off or covered, on narrow paper or wide" {
  set_time_limit(120s)
  own = CoverRates { soaks: 2000, sheds: 100, erodes: 50_000, holds: 2000, traps: 100 }
  rates = Rates {
    forest: own,
    field: own,
    pavement: own,
    wetland: own,
    strip: own,
    pond_room: 100,
    pond_traps: 100,
  }

  tab = open_plan(Plan { rates })
  expect printed_rates(tab)[1..] == expected_lines(rates)
  tab.set_printing(true)
  for width in [480, 718, 1047] {
    tab.resize(width, 700)
    lines = tab.bounding_boxes(css(".printed-rates li"))
    others = tab.bounding_boxes(css(".masthead, .map, .sheet"))
    frame = tab.bounding_box(css(".printed-rates"))
    expect lines.size == 27
    expect overflowing(tab, ["html", ".printed-rates", ".printed-rates li"]) == []
    for line in lines {
      expect line.y >= frame.y and line.y + line.height <= frame.y + frame.height
      expect (lines + others).count(box => box.overlaps(line)) == 1
    }
  }
}
