import test_tabs { BrowserTab, css, open_tab }
import ../helpers { cell_at, leaving_shown, open_with, outcome, saved_plan, stroke }

with test_tabs

fn open_rates() -> BrowserTab {
  tab = open_tab("/")
  tab.click("Rates")
  tab
}

fn shows_results_of(tab: BrowserTab, rates: Rates) -> Bool {
  leaving = outcome(rates: rates).totals.leaving
  tab.texts(css(".headline dd"))[..4] == [
    amount_text(leaving.soil, :soil),
    "as at the start",
    amount_text(leaving.water, :water),
    "as at the start",
  ]
}

test "each field sets its own rate, for the starting map as well" {
  tab = open_rates()
  for (name, text) in [
    ("soaks", "3"), ("sheds", "70"), ("erodes", "900"), ("holds", "2"), ("traps", "11"),
  ] {
    tab.type("Field {name}", text)
  }

  tab.type("Room left in ponds (%)", "4")
  tab.type("Soil that a full pond traps (%)", "90")
  tab.click("Apply")
  field = CoverRates { soaks: 3, sheds: 70, erodes: 900, holds: 2, traps: 11 }
  expect shows_results_of(tab, Rates { field, pond_room: 4, pond_traps: 90 })
}

test "each cover's row is saved as that cover's rates" {
  set_time_limit(120s)
  tab = open_rates()
  for at, cover in ["Forest", "Field", "Pavement", "Wetland", "Grass strip"] {
    tab.type("{cover} soaks", "{31 + at}")
  }

  tab.click("Apply")
  rates = saved_plan(tab).rates
  expect [rates.forest, rates.field, rates.pavement, rates.wetland, rates.strip].map(it => it.soaks)
    == [31, 32, 33, 34, 35]
}

test "where the land holds nothing, only the two pond rates keep anything back" {
  set_time_limit(120s)
  tab = open_rates()
  for cover in ["Forest", "Wetland"] {
    for field in ["holds", "traps"] { tab.type("{cover} {field}", "0") }
  }

  (room, traps, holds) =
    each(("0", "0", (false, false)), ("0", "40", (false, true)), ("3", "0", (true, true)))
  tab.type("Room left in ponds (%)", room)
  tab.type("Soil that a full pond traps (%)", traps)
  tab.click("Apply")
  tab.click("All the rain")
  shares = tab.texts(css(".account dd"))
  expect (shares[1] != "0 L", shares[3] != "0 g") == holds
}

test "a bad entry stops the form, and closing it changes nothing" {
  set_time_limit(120s)
  tab = open_rates()
  tab.type("Field soaks", "30")
  tab.type("Field sheds", each("101", "-1", "2.5", "lots", ""))
  tab.click("Apply")
  expect tab.is_visible("How each cover treats rain")
  tab.click("Cancel")
  expect shows_results_of(tab, Rates {})
  tab.click("Rates")
  expect tab.value("Field soaks") == "8"
}

test "the columns give each rate's unit, and a rate can be at its limit but not over it" {
  set_time_limit(120s)
  tab = open_with("Wetland")
  stroke(tab, [cell_at(11, 19)])
  tab.click("Rates")
  expect tab.texts(css("dialog th"))
    == ["Cover", "Soaks up (mm)", "Sheds (%)", "Erodes (g per m³)", "Holds (mm)", "Traps (%)"]
  for (holds, erodes, is_refused) in [
    (2001, 3000, true), (2000, 50_001, true), (2000, 3000, false),
  ] {
    tab.type("Wetland holds", "{holds}")
    tab.type("Field erodes", "{erodes}")
    tab.click("Apply")
    expect tab.is_visible("How each cover treats rain") == is_refused
  }

  expect leaving_shown(tab) == "36,418 kg, 14,000 m³"
}

test "the usual rates replace both good and bad entries" {
  tab = open_rates()
  tab.type("Forest soaks", each("30", "3000", "x"))
  tab.click("Use the usual rates")
  expect tab.value("Forest soaks") == "20"
}

test "a form that was left open doesn't put back a rate that another tab has changed" {
  set_time_limit(120s)
  (first, second) = (open_rates(), open_rates())
  second.type("Field soaks", "30")
  second.click("Apply")
  first.type("Forest soaks", "5")
  first.click("Apply")
  first.click("Rates")
  expect first.value("Field soaks") == "30" and first.value("Forest soaks") == "5"
}

test "the usual rates replace what another tab has set since the form was opened" {
  set_time_limit(120s)
  (first, second) = (open_rates(), open_rates())
  second.type("Field soaks", "30")
  second.click("Apply")
  first.click("Use the usual rates")
  first.click("Apply")
  expect shows_results_of(first, Rates {})
}

test "typing a digit doesn't pick a tool" {
  tab = open_rates()
  tab.type("Field soaks", "1")
  tab.press("escape")
  expect tab.attribute("Wetland", "aria-pressed") == "true"
}

test "with no soil moving, the advice says that nothing would help" {
  tab = open_rates()
  for cover in Cover.all { tab.type("{cover.label} erodes", "0") }
  tab.click("Apply")
  expect tab.has_text(css(".panel"), "No field would keep back more soil")
  tab.click("Strips")
  expect tab.has_text(css(".panel"), "No field on a bank")
  tab.click("All the rain")
  expect tab.texts(css(".account .number")) == ["48,000,000 L", "0 g"]
  tab.click("Soil loss")
  expect tab.is_visible("There's nothing to shade in this storm.")
}

test "the heaviest storm at the harshest rates doesn't overflow" {
  tab = open_rates()
  for cover in Cover.all {
    for (field, text) in [("soaks", "0"), ("sheds", "100"), ("erodes", "50000")] {
      tab.type("{cover.label} {field}", text)
    }
  }

  tab.click("Apply")
  tab.click("Cloudburst 100 mm")
  tab.click("All the rain")
  expect tab.texts(css(".account dd"))[0] == "0 L"
  expect tab.texts(css(".account .number"))[0] == "96,000,000 L"
}
