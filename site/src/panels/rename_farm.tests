import test_tabs { BrowserTab, css, open_tab }
import ../helpers { open_farm, rename, save_in_another_tab }

with test_tabs

fn names(tab: BrowserTab) -> List<Text> { tab.texts(css(".farm-bar option")) }

test "a name is saved and shared, is for one valley, and isn't a step for Undo" {
  set_time_limit(120s)
  (tab, other) = (open_farm(), open_tab("/"))
  rename(tab, " Alder Farm ")
  expect names(tab)
    == ["Whole valley", "Alder Farm", "Farm 2", "Farm 3", "Farm 4", "Farm 5", "Farm 6"]
  expect names(other) == names(tab) and tab.is_disabled("Undo") and tab.value("Farm") == "one"
  tab.reload()
  expect names(tab)[1] == "Alder Farm"
  tab.type("Valley", "Otter Dale")
  expect names(tab)[1] == "Farm 1"
}

test "a blank name restores the first one" {
  set_time_limit(120s)
  tab = open_farm()
  for blank in ["", " \u{a0}"] {
    rename(tab, "Mill")
    rename(tab, blank)
    expect names(tab)[1] == "Farm 1"
  }

  // Its letters didn't pick a tool.
  expect tab.attribute("Wetland", "aria-pressed") == "true"
}

test "a name can have 30 characters, and a longer one stops the form" {
  set_time_limit(120s)
  tab = open_farm()
  longest = "é".repeat(30)
  rename(tab, longest)
  rename(tab, "a".repeat(31))
  expect tab.count(css("dialog")) == 1
  tab.click("Cancel")
  expect names(tab)[1] == longest
}

test "the name goes to the farm that was asked about, though another tab has changed the valley" {
  set_time_limit(120s)
  tab = open_farm()
  tab.click("Rename")
  tab.type("Name", "Alder")
  save_in_another_tab(tab, is_heard: each(true, false), plan => plan.valley = :otter)
  tab.click("Save the name")
  expect tab.value("Valley") == "otter" and names(tab)[1] == "Farm 1"
  tab.type("Valley", "Heron Vale")
  expect names(tab)[1] == "Alder"
}
