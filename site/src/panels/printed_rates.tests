import test_tabs { BrowserTab, css, open_tab }
import ../helpers { open_plan, overflowing, set_rates }
import ../plan { Plan }
import ../rules/land { Cover, CoverRates }

fn printed_rates(tab: BrowserTab) -> List<Text> {
  tab.set_printing(true)
  lines = tab.texts(css(".rates-note, .printed-rates li"))
  expect lines.all(line => tab.is_visible(line))
  tab.set_printing(false)
  lines
}

test "the handout says that the rates are the usual ones, or lists those that aren't"
    with test_tabs {
  set_time_limit(120s)
  tab = open_tab("/")
  expect printed_rates(tab) == ["Usual rates"] and not tab.is_visible("Usual rates")
  set_rates(tab, [("Field erodes", 6000), ("Room left in ponds (%)", 25)])
  expect printed_rates(tab) == [
    "Edited rates, listed below",
    "Field erodes: 6,000 g per m³ (usually 3,000)",
    "Room left in ponds: 25% (usually 10%)",
  ]
  tab.click("Rates")
  tab.click("Use the usual rates")
  tab.click("Apply")
  expect printed_rates(tab) == ["Usual rates"]
  set_rates(tab, [("Wetland holds", 2000)])
  expect printed_rates(tab)[1..] == ["Wetland holds: 2,000 mm (usually 400)"]
}

// All 27 rates, each with its unit.
fn spelled_out(rates: Rates) -> List<(Text, Int, Text)> {
  var lines = List<(Text, Int, Text)>()
  for cover in Cover.all {
    CoverRates { soaks, sheds, erodes, holds, traps } = rates.for_cover(cover)
    lines.append([
      ("{cover.label} soaks up", soaks, " mm"),
      ("{cover.label} sheds", sheds, "%"),
      ("{cover.label} erodes", erodes, " g per m³"),
      ("{cover.label} holds", holds, " mm"),
      ("{cover.label} traps", traps, "%"),
    ])
  }

  lines.push(("Room left in ponds", rates.pond_room, "%"))
  lines.push(("Soil that a full pond traps", rates.pond_traps, "%"))
  lines
}

fn expected_lines(rates: Rates) -> List<Text> {
  usual = spelled_out(Rates {})
  var lines = List<Text>()
  for at, (name, value, unit) in spelled_out(rates) {
    was = usual[at].1.with_commas() + if unit == "%" { "%" } else { "" }
    if value != usual[at].1 {
      lines.push("{name}: {value.with_commas()}{unit} (usually {was})")
    }
  }

  lines
}

test "whatever the rates are, just those that differ are listed" (rates: Rates) {
  expect edited_rates(rates).map(name => describe(name, rates)) == expected_lines(rates)
}

test "with all 27 rates edited, no line is cut off or covered, on narrow paper or wide"
    with test_tabs {
  set_time_limit(120s)
  own = CoverRates { soaks: 2000, sheds: 100, erodes: 50_000, holds: 2000, traps: 100 }
  rates = Rates {
    forest: own,
    field: own,
    pavement: own,
    wetland: own,
    strip: own,
    pond_room: 100,
    pond_traps: 100,
  }

  tab = open_plan(Plan { rates })
  expect printed_rates(tab)[1..] == expected_lines(rates)
  tab.set_printing(true)
  for width in [480, 718, 1047] {
    tab.resize(width, 700)
    lines = tab.bounding_boxes(css(".printed-rates li"))
    others = tab.bounding_boxes(css(".masthead, .map, .sheet"))
    frame = tab.bounding_box(css(".printed-rates"))
    expect lines.size == 27
    expect overflowing(tab, ["html", ".printed-rates", ".printed-rates li"]) == []
    for line in lines {
      expect line.y >= frame.y and line.y + line.height <= frame.y + frame.height
      expect (lines + others).count(box => box.overlaps(line)) == 1
    }
  }
}
