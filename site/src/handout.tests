// What's printed.
import test_tabs { BrowserTab, css, open_tab }

with test_tabs

fn printed_rates(tab: BrowserTab) -> List<Text> {
  tab.set_printing(true)
  lines = tab.texts(css(".printed-rates :is(h2, li)"))
  expect lines.all(line => tab.is_visible(line))
  tab.set_printing(false)
  lines
}

test "the handout says that the rates are the usual ones, or lists those that aren't" {
  set_time_limit(120s)
  tab = open_tab("/")
  expect printed_rates(tab) == ["Usual rates"] and not tab.is_visible("Usual rates")
  tab.click("Rates")
  tab.type("Field erodes", "6000")
  tab.type("Room left in ponds (%)", "25")
  tab.click("Apply")
  expect printed_rates(tab) == [
    "Edited rates",
    "Field erodes: 6,000 g per m³ (usually 3,000)",
    "Room left in ponds: 25% (usually 10%)",
  ]
  tab.click("Rates")
  tab.click("Use the usual rates")
  tab.click("Apply")
  expect printed_rates(tab) == ["Usual rates"]
}
