import test_tabs { css, wait }
import ./helpers { open_farm, open_with }

with test_tabs

test "each tool's key picks that tool" {
  tab = open_with("Trace")
  for (key, label) in [
    ("1", "Forest"), ("2", "Field"), ("3", "Pavement"), ("4", "Wetland"), ("5", "Grass strip"),
    ("e", "Erase"), ("t", "Trace"),
  ] {
    tab.press(key)
    expect tab.attribute(label, "aria-pressed") == "true"
  }
}

test "each tool's tooltip shows its key, and Help lists the same keys in order" {
  set_time_limit(120s)
  tab = open_farm()
  keys: List<Text> = ["1", "2", "3", "4", "5", "E", "T", "M", "U"]
  for at, tool in [
    "Forest", "Field", "Pavement", "Wetland", "Grass strip", "Erase", "Trace", "Mark", "Unmark",
  ] {
    tab.hover(tool)
    wait(1s)
    expect tab.texts(css("[role='tooltip'] kbd")) == [keys[at]]
  }

  tab.click("Help")
  expect tab.texts(css("dialog dd"))[..9] == keys
  expect tab.texts(css("dialog dt"))[9..] == ["Undo", "Redo", "Cancel a stroke or a trace"]
}
