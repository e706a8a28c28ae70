import test_tabs { becomes_true, css, open_tab, wait }

with test_tabs

test "the storm darkens the map, ends by itself, and changes no figure" {
  set_time_limit(120s)
  tab = open_tab("/")
  tab.set_frame_rate(10)
  tab.click("Steady rain 25 mm")
  figures = tab.texts(css(".gauges td"))
  tab.click("Play the storm")
  wait(1s)
  expect tab.color_at(css(".rain"), 5.0, 5.0).a > 50
  expect becomes_true(30s, () => tab.count(css(".rain")) == 0)
  expect tab.is_visible("Play the storm") and tab.texts(css(".gauges td")) == figures
}

test "the storm carries on in another valley, and can be stopped" {
  tab = open_tab("/")
  tab.set_frame_rate(10)
  tab.click("Play the storm")
  wait(500ms)
  tab.type("Valley", "Teal Mere")
  wait(500ms)
  expect tab.count(css(".rain")) == 1
  tab.click("Stop the storm")
  expect tab.count(css(".rain")) == 0
}
