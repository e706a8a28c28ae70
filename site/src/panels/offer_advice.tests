import test_tabs { BrowserTab, css, open_tab }
import ../helpers {
  ask_for_offer, cell_at, drawn, exactly_leaving, first_farm, first_valley, hold_stroke, mark_block,
  open_farm, open_plan, outcome, painted_strips, pinned, saved_text, set_rates, strip_plot, stroke,
  way_onward,
}
import ../plan { Plan, ValleyName }
import ../rules/land { Cover, CoverRates, Rates }
import ../rules/offer { Terms, make_offer }
import ../rules/question { Question }
import ../rules/runoff { Measure }
import ../rules/samples { all_of, for_water }
import ../rules/wetlands { wetland_gains }
import ../valley/valley { Valley }

with test_tabs

const box = "Leave no slivers"

// The column and row of each numbered cell on the map, in the order of their numbers.
fn picks(tab: BrowserTab) -> List<(Int, Int)> {
  numbers = List.filled_by(tab.count(css(".picks li")), at => "{at + 1}")
  expect tab.texts(css(".pick")) == numbers
  numbers.map(number => {
    place = ["x", "y"].map(name => {
      tab.attribute(css(":nth-child({number} of .pick) rect"), name)?.to_int()
        else panic("it's on a cell")
    })

    (place[0], place[1])
  })
}

fn verdict(tab: BrowserTab) -> Text { tab.texts(css(".verdict"))[0] }

test "the offer starts at five cells of wetland, and a double click plants it once, as one step" {
  set_time_limit(120s)
  tab = open_farm()
  marsh = drawn(tab, ".cover-wetland")
  expect exactly_leaving(tab, :soil) == 39_014_200
  tab.click("Offer")
  expect picks(tab) == [(45, 17), (45, 14), (45, 16), (45, 15), (45, 13)]
  expect tab.texts(css(".picks li"))
    == ["1 +1,601 kg", "2 +1,386 kg", "3 +1,177 kg", "4 +978 kg", "5 +785 kg"]
  expect verdict(tab) == "Wetland on 5 cells, 0.20 ha, would keep back 5,928 kg of soil."
  expect tab.count(css(".stopped")) == 0 and pinned(tab, "2") == cell_at(45, 14)

  tab.double_click("Plant the offer")
  expect drawn(tab, ".cover-wetland")
    == (marsh + [13, 14, 15, 16, 17].map(row => cell_at(45, row))).sorted()
  expect exactly_leaving(tab, :soil) == 33_086_646
  expect tab.texts(css(".farm dd")) == ["4,430 kg", "1,131 m³", "4,486 kg", "1,092 m³"]
  expect tab.texts(css(".kept")) == ["Its paint keeps back 5,928 kg of soil and 761 m³ of water."]
  tab.click("Undo")
  expect drawn(tab, ".cover-wetland") == marsh and tab.is_disabled("Undo")
}

test "the offer follows what's planted and what's to be kept back, and breaks a tie at the top left" {
  set_time_limit(120s)
  tab = open_farm()
  ask_for_offer(tab, 5, "Grass strip")
  expect picks(tab) == [(45, 13), (45, 9), (45, 14), (45, 8), (45, 17)]
  expect verdict(tab) == "Grass strip on 5 cells, 0.20 ha, would keep back 2,286 kg of soil."
  ask_for_offer(tab, 3, "Wetland")
  tab.click("Keep back water")
  expect picks(tab) == [(48, 6), (45, 13), (45, 14)]
  expect verdict(tab) == "Wetland on 3 cells, 0.12 ha, would keep back 457 m³ of water."

  gains = wetland_gains(first_valley.basin, first_valley.start, for_water)

  tied = first_farm.filter(cell => first_valley.start[cell] == :field and gains[cell] >= 152_200)
  expect tied.map(cell => gains[cell]) == List.filled(9, 152_200) and tied[0] == cell_at(48, 6)
}

test "behind a pond that doesn't spill there's nothing to plant, and nor is there on an empty farm" {
  set_time_limit(120s)
  tab = open_farm()
  mark_block(tab, "Farm 3", (44, 50), (31, 36))
  tab.click("Offer")
  expect tab.texts(css(".farm .area")) == ["26 cells, 1.04 ha"]
  expect verdict(tab) == "Wetland on 5 cells, 0.20 ha, would keep back 926 kg of soil."
  tab.click("Steady rain 25 mm")
  for (farm, reason) in [
    ("Farm 3", "On Farm 3, no field would help."),
    ("Farm 4", "Farm 4 is empty."),
  ] {
    tab.type("Farm", farm)
    expect tab.has_text(css(".no-advice"), reason)
    expect tab.count(css("button"), showing: "Plant") == 0 and tab.count(css(".map .offer")) == 0
  }
}

test "the offer stops early when the fields run out, and works for the whole valley" {
  set_time_limit(120s)
  tab = open_farm()
  mark_block(tab, "Farm 2", (42, 44), (10, 11))
  ask_for_offer(tab, 25, "Grass strip")
  expect picks(tab) == [(44, 11), (43, 10), (44, 10), (43, 11)]
  expect verdict(tab) == "Grass strip on 4 cells, 0.16 ha, would keep back 1,536 kg of soil."
  expect tab.texts(css(".stopped")) == ["It stops early, since no other field would help."]

  tab.type("Farm", "Whole valley")
  ask_for_offer(tab, 22, "Grass strip")
  expect picks(tab)[..3] == [(5, 11), (6, 21), (19, 19)]
  expect verdict(tab) == "Grass strip on 22 cells, 0.88 ha, would keep back 11,447 kg of soil."

  tab.click("Strips")
  strips = [1, 2, 3, 4, 5].flat_map(rank => strip_plot(tab, rank))
  kept = 39_014_200 - outcome(cells: strips, cover: :strip).totals.leaving.soil
  expect strips.size == 22 and amount_text(kept, :soil) == "8,926 kg"
}

test "the offer holds still while the farm is painted or marked" {
  set_time_limit(120s)
  tab = open_farm()
  tab.click("Offer")
  tab.click(each("Forest", "Unmark"))
  was = (picks(tab), verdict(tab))
  hold_stroke(tab, [cell_at(45, 17)])
  expect (picks(tab), verdict(tab)) == was
  tab.pointer_up()
  expect not picks(tab).has((45, 17))
}

test "no label hides any of 25 picks, and pressing one pins it" {
  set_time_limit(120s)
  tab = open_farm()
  ask_for_offer(tab, 25, "Wetland")
  expect tab.texts(css(".pin text")).join(" ") == "A B C D 1 2 3 4 5"
  tab.click(css(".picks li:last-child button"))
  (column, row) = picks(tab)[24]
  expect pinned(tab, "25") == cell_at(column, row) and way_onward(tab)[0] == cell_at(column, row)
  labels = tab.bounding_boxes(css(".pin rect"))
  expect not tab.bounding_boxes(css(".pick rect")).any(pick => labels.any(it => it.overlaps(pick)))
}

// Every cell is a field at its muddiest, so this has the most places to try and the largest sums.
test "the largest offer in the harshest storm can be planted, and keeps back just its total" {
  set_time_limit(120s)
  (name, planting, measure) = each(
    (ValleyName.heron, Planting.wetland, Measure.soil),
    (ValleyName.otter, Planting.strip, Measure.soil),
    (ValleyName.curlew, Planting.wetland, Measure.water),
    (ValleyName.teal, Planting.strip, Measure.water),
  )
  takes_slivers = each(false, true)
  field = CoverRates { soaks: 0, sheds: 100, erodes: 50_000, holds: 0, traps: 0 }
  planted = CoverRates { ..field, holds: 2000, traps: 100 }
  rates = Rates { field, wetland: planted, strip: planted, pond_room: 0, pond_traps: 0 }
  var plan = Plan { valley: name, storm: :cloudburst, rates }
  plan.paintings[name] = List.filled(2400, Cover.field)
  basin = Valley.numbered(name.number).basin
  terms = Terms {
    is_own: all_of(basin),
    planting,
    question: Question { rates, storm: :cloudburst, measure },
    takes_slivers,
  }

  offer = make_offer(basin, plan.paintings[name], terms, 25)
  total = offer.sum(pick => pick.kept)

  tab = open_plan(plan)
  was = exactly_leaving(tab, measure)
  ask_for_offer(tab, 25, planting.cover.label)
  tab.click("Keep back {measure.name}")
  if takes_slivers { tab.click(box) }
  expect verdict(tab).contains(" 25 cells, 1.00 ha, would keep back {amount_text(total, measure)} ")
  tab.click("Plant the offer")
  expect drawn(tab, ".cover-{planting.name}") == offer.map(pick => pick.cell).sorted()
  expect was - exactly_leaving(tab, measure) == total
}

fn ask_without_slivers(tab: BrowserTab, cells: Int, planting: Str) {
  ask_for_offer(tab, cells, planting)
  tab.click(box)
}

fn listed(tab: BrowserTab) -> List<Text> { tab.texts(css(".picks li")) }

fn listed_slivers(tab: BrowserTab) -> List<Text> { listed(tab).filter(it => it.contains("sliver")) }

const first_six: List<(Int, Int)> = [(45, 13), (45, 9), (45, 14), (45, 8), (45, 17), (45, 16)]

test "with the box ticked a sliver is the next pick, and is planted and undone with the rest" {
  set_time_limit(120s)
  tab = open_farm()
  ask_without_slivers(tab, 7, "Grass strip")
  expect picks(tab) == first_six + [(45, 15)] and listed_slivers(tab) == ["7 +233 kg sliver"]
  expect verdict(tab) == "Grass strip on 7 cells, 0.28 ha, would keep back 2,759 kg of soil."
  tab.click(box)
  expect picks(tab) == first_six + [(46, 8)] and listed_slivers(tab) == []
  expect verdict(tab) == "Grass strip on 7 cells, 0.28 ha, would keep back 2,765 kg of soil."

  tab.click(box)
  tab.click("Plant the offer")
  expect painted_strips(tab) == [8, 9, 13, 14, 15, 16, 17].map(row => cell_at(45, row))
  expect exactly_leaving(tab, :soil) == 36_255_133

  // The keys still work from the box, as they wouldn't from a text field.
  tab.click("Offer")
  tab.press_in(box, "ctrl+z")
  expect exactly_leaving(tab, :soil) == 39_014_200 and tab.is_disabled("Undo")
}

test "of two slivers the topmost comes first, and then picking goes on" {
  set_time_limit(120s)
  tab = open_farm()
  ask_without_slivers(tab, 16, "Grass strip")
  expect picks(tab)[..7] == first_six + [(45, 15)]
  expect picks(tab)[12..] == [(45, 11), (45, 10), (45, 12), (46, 13)]
  expect listed(tab)[13..] == ["14 +135 kg sliver", "15 +144 kg sliver", "16 +147 kg"]
  expect verdict(tab) == "Grass strip on 16 cells, 0.64 ha, would keep back 4,306 kg of soil."
}

test "forest isn't a sliver, and earlier paint doesn't make one" {
  set_time_limit(120s)
  tab = open_farm()
  tab.click("Forest")
  stroke(tab, [cell_at(45, 15)])
  ask_without_slivers(tab, 7, "Grass strip")
  expect picks(tab)[5..] == [(45, 16), (46, 8)] and listed_slivers(tab) == []
  expect verdict(tab) == "Grass strip on 7 cells, 0.28 ha, would keep back 2,765 kg of soil."

  tab.click("Grass strip")
  stroke(tab, [cell_at(45, 15)])
  ask_for_offer(tab, 2, "Grass strip")
  expect picks(tab) == [(45, 13), (45, 9)] and listed_slivers(tab) == []
  expect verdict(tab) == "Grass strip on 2 cells, 0.08 ha, would keep back 1,381 kg of soil."
}

test "a sliver is taken though it adds nothing" {
  set_time_limit(120s)
  tab = open_farm()
  mark_block(tab, "Farm 2", (45, 45), (15, 17))
  tab.click("Shower 12 mm")
  ask_without_slivers(tab, 5, "Wetland")
  expect picks(tab) == [(45, 17), (45, 15), (45, 16)]
  expect listed(tab) == ["1 +701 kg", "2 +44 kg", "3 +0 kg sliver"]
  expect verdict(tab) == "Wetland on 3 cells, 0.12 ha, would keep back 745 kg of soil."
  expect tab.count(css(".stopped")) == 1
  tab.click(box)
  expect verdict(tab) == "Wetland on 2 cells, 0.08 ha, would keep back 745 kg of soil."
  expect tab.count(css(".stopped")) == 1
}

test "a sliver that does harm has a minus sign" {
  set_time_limit(120s)
  tab = open_farm()
  mark_block(tab, "Farm 2", (27, 29), (15, 15))
  set_rates(tab, [("Grass strip erodes", 50_000)])
  ask_without_slivers(tab, 5, "Grass strip")
  expect picks(tab) == [(29, 15), (27, 15), (28, 15)]
  expect listed(tab) == ["1 +106 kg", "2 +31 kg", "3 −20 kg sliver"]
  expect verdict(tab) == "Grass strip on 3 cells, 0.12 ha, would keep back 118 kg of soil."
  expect tab.count(css(".stopped")) == 1
}

test "an offer whose total is below zero would add that much, and planting it does" {
  set_time_limit(120s)
  tab = open_farm()
  mark_block(tab, "Farm 2", (28, 30), (15, 15))
  set_rates(tab, [("Wetland erodes", 50_000)])
  tab.click("Cloudburst 100 mm")
  was = exactly_leaving(tab, :soil)
  ask_without_slivers(tab, 5, "Wetland")
  expect listed(tab) == ["1 +63 kg", "2 +43 kg", "3 −223 kg sliver"]
  expect verdict(tab) == "Wetland on 3 cells, 0.12 ha, would add 116 kg of soil."
  tab.click("Plant the offer")
  expect exactly_leaving(tab, :soil) - was == 116_323
}

test "a gap of two fields is left, and the box isn't saved or shared" {
  set_time_limit(120s)
  tab = open_farm()
  tab.type("Farm", "Whole valley")
  saved = saved_text(tab)
  ask_for_offer(tab, 12, "Wetland")
  for is_ticked in [false, true] {
    if is_ticked { tab.click(box) }
    expect tab.is_checked(box) == is_ticked
    expect verdict(tab) == "Wetland on 12 cells, 0.48 ha, would keep back 15,397 kg of soil."
    taken = picks(tab)
    expect [14, 15, 16, 17].filter(row => taken.has((45, row))) == [14, 17]
  }

  other = open_tab("/")
  other.click("Offer")
  expect not other.is_checked(box) and saved_text(tab) == saved
  tab.reload()
  tab.click("Offer")
  expect not tab.is_checked(box)
}

test "slivers never take more land than was spared, and the panel says how many that leaves" {
  set_time_limit(120s)
  tab = open_farm()
  ask_for_offer(tab, 6, "Grass strip")
  expect picks(tab) == first_six and tab.count(css(".left")) == 0
  tab.click(box)
  expect picks(tab) == first_six
  expect tab.texts(css(".left")) == ["It leaves 1 sliver, since no more land is spared."]
  ask_for_offer(tab, 13, "Grass strip")
  expect tab.texts(css(".left")) == ["It leaves 2 slivers, since no more land is spared."]
  ask_for_offer(tab, 14, "Grass strip")
  expect picks(tab)[12..] == [(45, 11), (45, 10)]
  expect tab.texts(css(".left")) == ["It leaves 1 sliver, since no more land is spared."]
  ask_for_offer(tab, 15, "Grass strip")
  expect tab.count(css(".left")) == 0
}

test "a sliver that's a neighbor's or nobody's is left, and the panel says so" {
  set_time_limit(120s)
  tab = open_farm()
  tab.click("Unmark")
  stroke(tab, [cell_at(45, 15)])
  if each(false, true) { mark_block(tab, "Farm 2", (45, 45), (15, 15)) }
  tab.type("Farm", "Farm 1")
  ask_without_slivers(tab, 7, "Grass strip")
  expect picks(tab) == first_six + [(46, 8)]
  expect tab.texts(css(".left")) == ["It leaves 1 sliver outside this farm."]
}
