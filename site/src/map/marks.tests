import test_tabs { BrowserTab, css, open_tab }

with test_tabs

// The labels that share part of the screen with another label, or with a pin's foot.
fn crowded_labels(tab: BrowserTab) -> List<Text> {
  labels = tab.texts(css(".pin text"))
  parts = labels.map(label => ".pin[data-label='{label}'] rect")
    + labels.map(label => ".pin[data-label='{label}'] .foot")
  boxes = parts.map(part => tab.bounding_box(css(part)))
  var crowded = List<Text>()
  for at, label in labels {
    a = boxes[at]
    sharing = boxes.count(b => {
      a.x < b.x + b.width and b.x < a.x + a.width and a.y < b.y + b.height and b.y < a.y + a.height
    })

    if sharing != 1 { crowded.push(label) }
  }

  crowded
}

test "no label hides another, where the advice crowds round the river's mouth" {
  set_time_limit(120s)
  (valley, storm, panel, marks) = each(
    ("Heron Vale", "Thunderstorm 50 mm", "Strips", "ABCD12345"),
    ("Heron Vale", "Shower 12 mm", "Wetlands", "ABCD★=×"),
    ("Teal Mere", "Shower 12 mm", "Wetlands", "ABCD★=×"),
  )
  tab = open_tab("/")
  tab.type("Valley", valley)
  tab.click(storm)
  tab.click(panel)
  expect tab.texts(css(".pin text")).join("") == marks
  expect crowded_labels(tab) == []
}

test "every pin's stem is drawn under every label" {
  tab = open_tab("/")
  expect tab.texts(css(".pin")) == List<Text>.filled(7, "") + ["A", "B", "C", "D", "★", "=", "×"]
}

test "a stem runs from its foot to its own label" {
  tab = open_tab("/")
  tab.click("Strips")

  // Both of these stand on the river's mouth, at the east edge.
  for (label, x, y) in [("D", "57.5", "20.5"), ("5", "58.5", "18.5")] {
    pin = ".pin[data-label='{label}']"
    expect tab.attribute(css("{pin} path"), "d") == "M59.50 20.50L{x}0 {y}0"
    expect tab.attribute(css("{pin} text"), "x") == x and tab.attribute(css("{pin} text"), "y") == y
  }
}
