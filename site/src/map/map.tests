// The map as it's printed.
import test_tabs { BoundingBox, BrowserTab, css, in_row }
import ../helpers { cell_at, drawn, open_farm, open_with, point_at, stroke, surface }
import ../rules/land { Cover }
import ../viewing { Layer }

with test_tabs

test "the handout outlines the traced land, and not what's under the mouse" {
  set_time_limit(120s)
  tab = open_with("Trace")
  stroke(tab, [cell_at(45, 17)])
  point_at(tab, cell_at(20, 17))
  expect tab.is_visible(css(".cursor"))

  // Paper has another layout, which takes the map from under the mouse.
  tab.set_printing(true)
  point_at(tab, cell_at(20, 17))
  expect not tab.is_visible(css(".cursor"))

  // These cells make 12.44 ha.
  expect tab.is_visible(css(".catchment")) and drawn(tab, ".catchment").size == 311
}

test "an offer's handout has its cells and pins, and no cursor that the keys moved" {
  set_time_limit(120s)
  tab = open_farm()
  tab.click("Offer")

  // On paper the map would come under the mouse, which would then take the cursor over.
  tab.hover(css("h1"))
  tab.press_in(surface, "shift+down")
  tab.set_printing(true)
  expect tab.is_visible(css(".pick")) and tab.is_visible(css(".pin.offer"))
  expect not tab.is_visible(css(".cursor"))
  tab.set_printing(false)
  expect tab.is_visible(css(".cursor"))
}

fn shapes_shown(tab: BrowserTab) -> List<BoundingBox> {
  tab.bounding_boxes(css(".map > svg > :not(defs)"))
}

test "with any tool, the map prints the same shapes wherever the mouse or the keys have been" {
  set_time_limit(120s)
  tab = open_farm()
  tab.click("Offer")
  tab.resize(718, 1047)
  tab.set_printing(true)
  untouched = shapes_shown(tab)
  for tool in ["1", "2", "3", "4", "5", "e", "t", "m", "u"] {
    tab.press(tool)
    point_at(tab, cell_at(50, 8))
    expect shapes_shown(tab) == untouched
    tab.hover(css("h1"))
    tab.press_in(surface, "shift+down")
    expect shapes_shown(tab) == untouched
  }
}

const key = css(".covers li")

test "a handout of the land use has a key to the covers, and keeps its legend" {
  set_time_limit(120s)
  tab = open_farm()
  stroke(tab, [cell_at(50, 12)])
  tab.click("Grass strip")
  stroke(tab, [cell_at(48, 6)])
  expect not tab.is_visible(key)
  tab.set_printing(true)
  expect tab.texts(key) == ["Forest", "Field", "Pavement", "Wetland", "Grass strip", "Pond"]
  expect tab.texts(css(".legend li")) == [
    "Wider streams carry more water",
    "The brown in them is soil",
    "Contours are 2 m apart",
    "Farm 1",
  ]
}

// These are what's inside the margins of A4 and US Letter, upright and sideways.
test "on any paper, each cover and the ponds have a swatch under the map, unless it's shaded" {
  set_time_limit(120s)
  tab = open_farm()
  for layer in Layer.all {
    tab.click(layer.label)
    tab.set_printing(true)
    expect tab.is_visible(css(".legend")) and tab.is_visible(key) == (layer == :land)
    tab.set_printing(false)
  }

  tab.click("Land use")
  tab.set_printing(true)

  // A swatch looks as the map does because it has the same class.
  looks = Cover.all.map(cover => (cover.label, "cover-{cover.name}")) + [("Pond", "ponds")]
  for (width, height) in [(718, 1047), (1047, 718), (739, 979), (979, 739)] {
    tab.resize(width, height)
    (sheet, map) = (tab.bounding_box(css("html")), tab.bounding_box(css(".map")))
    expect (map.width / map.height - 1.5).abs() < 0.01
    for (label, look) in looks {
      swatch = tab.bounding_box(in_row(label, css(".covers .{look}")))
      expect map.y + map.height < swatch.y and swatch.y + swatch.height < sheet.y + F64(height)
    }
  }
}
