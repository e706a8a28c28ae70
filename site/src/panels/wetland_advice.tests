import test_tabs { css, open_tab }
import ../figures { amount_text }
import ../helpers { cell_at, drawn, headline, leaving_shown, outcome, pinned }

expect verdict(50, 0, "soil").ends_with("it keeps none.")
expect verdict(50, 25, "soil").contains(" 2 times as much soil ")
expect verdict(50, 26, "water").contains(" less than twice as much water ")

test "each pin's wetland keeps back what its row says" with test_tabs {
  tab = open_tab("/")
  cells = ["★", "=", "×"].map(label => pinned(tab, label))
  kept =
    cells.map(cell => outcome().totals.leaving.soil - outcome(cells: [cell]).totals.leaving.soil)
  expect tab.texts(css(".choices b")) == kept.map(grams => amount_text(grams, :soil))
  expect kept[0] > kept[1] > kept[2]
  expect tab.has_text(css(".verdict"), " {kept[0] / kept[1]} times as much soil")
}

test "Show outlines the area that the row gives, and Plant paints the pin's cell" with test_tabs {
  tab = open_tab("/")
  (best, marsh) = (pinned(tab, "★"), drawn(tab, ".cover-wetland"))
  tab.click("Show the land that feeds the best place")
  expect tab.is_visible("best, fed by {area_text(drawn(tab, ".catchment").size)}")
  tab.click("Plant the best place")
  expect drawn(tab, ".cover-wetland") == (marsh + [best]).sorted() and pinned(tab, "★") != best
}

test "in Curlew Glen, a double click plants the best place once, as one step" with test_tabs {
  set_time_limit(120s)
  tab = open_tab("/")
  tab.type("Valley", "Curlew Glen")
  tab.click("Steady rain 25 mm")
  expect leaving_shown(tab) == "15,910 kg, 5,175 m³"
  expect tab.texts(css(".choices b")) == ["1,704 kg", "27 kg", "0 kg"]
  expect pinned(tab, "★") == cell_at(44, 27)
  tab.double_click("Plant the best place")
  expect headline(tab) == "0.04 ha, 14,206 kg" and leaving_shown(tab) == "14,206 kg, 5,018 m³"
  tab.click("Undo")
  expect headline(tab) == "0.00 ha, 15,910 kg" and tab.is_disabled("Undo")
}
