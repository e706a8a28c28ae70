// The map as it's printed.
import test_tabs { BoundingBox, BrowserTab, css }
import ../helpers { cell_at, drawn, open_farm, open_with, point_at, stroke, surface }

with test_tabs

test "the handout outlines the traced land, and not what's under the mouse" {
  set_time_limit(120s)
  tab = open_with("Trace")
  stroke(tab, [cell_at(45, 17)])
  point_at(tab, cell_at(20, 17))
  expect tab.is_visible(css(".cursor"))

  // Paper has another layout, which takes the map from under the mouse.
  tab.set_printing(true)
  point_at(tab, cell_at(20, 17))
  expect not tab.is_visible(css(".cursor"))

  // These cells make 12.44 ha.
  expect tab.is_visible(css(".catchment")) and drawn(tab, ".catchment").size == 311
}

test "an offer's handout has its cells and pins, and no cursor that the keys moved" {
  set_time_limit(120s)
  tab = open_farm()
  tab.click("Offer")

  // On paper the map would come under the mouse, which would then take the cursor over.
  tab.hover(css("h1"))
  tab.press_in(surface, "shift+down")
  tab.set_printing(true)
  expect tab.is_visible(css(".pick")) and tab.is_visible(css(".pin.offer"))
  expect not tab.is_visible(css(".cursor"))
  tab.set_printing(false)
  expect tab.is_visible(css(".cursor"))
}

fn shapes_shown(tab: BrowserTab) -> List<BoundingBox> {
  tab.bounding_boxes(css(".map > svg > :not(defs)"))
}

test "with any tool, the map prints the same shapes wherever the mouse or the keys have been" {
  set_time_limit(120s)
  tab = open_farm()
  tab.click("Offer")
  tab.resize(718, 1047)
  tab.set_printing(true)
  untouched = shapes_shown(tab)
  for tool in ["1", "2", "3", "4", "5", "e", "t", "m", "u"] {
    tab.press(tool)
    point_at(tab, cell_at(50, 8))
    expect shapes_shown(tab) == untouched
    tab.hover(css("h1"))
    tab.press_in(surface, "shift+down")
    expect shapes_shown(tab) == untouched
  }
}

const key = css(".covers li")

test "a handout of the land use has a key to the covers, and keeps its legend" {
  set_time_limit(120s)
  tab = open_farm()
  stroke(tab, [cell_at(50, 12)])
  tab.click("Grass strip")
  stroke(tab, [cell_at(48, 6)])
  expect not tab.is_visible(key)
  tab.set_printing(true)
  expect tab.texts(key) == ["Forest", "Field", "Pavement", "Wetland", "Grass strip", "Pond"]
  expect tab.texts(css(".legend li")) == [
    "Wider streams carry more water",
    "The brown in them is soil",
    "Contours are 2 m apart",
    "Farm 1",
  ]
}
