import test_tabs { css, open_tab }
import ../figures { amount_text }
import ../helpers {
  Interruption, cell_at, drawn, exactly_leaving, first_valley, interrupt, open_plan, open_with,
  outcome, painted_strips, pinned, strip_plot, stroke, way_onward,
}
import ../plan { Plan, ValleyName }
import ../rules/land { Cover, CoverRates, Rates }
import ../rules/question { Question }
import ../rules/routing { route }
import ../rules/runoff { Measure }
import ../rules/samples { all_of, for_soil }
import ../rules/strips { rank_strips }
import ../valley/valley { Valley, map_grid }

with test_tabs

test "each strip on the map keeps back what its row says, and they're in order" {
  tab = open_tab("/")
  measure = each(Measure.all)
  tab.click("Strips")
  tab.click("Keep back {measure.name}")
  leaving = outcome().totals.leaving.of(measure)
  plots = List.filled_by(5, at => strip_plot(tab, at + 1))
  kept =
    plots.map(cells => leaving - outcome(cells: cells, cover: :strip).totals.leaving.of(measure))
  for at, plot in plots { expect plot.has(pinned(tab, "{at + 1}")) }
  expect kept == kept.sorted().reversed()
  expect tab.texts(css(".choices b")) == kept.map(amount => amount_text(amount, measure))
  tab.click("Show the land that feeds strip 5")
  filtered = area_text(drawn(tab, ".catchment").size)
  expect tab.texts(css(".choices small"))[4]
    == "({share_text(kept[4], leaving)}) for {area_text(plots[4].size)}, filters {filtered}"
}

test "the page lists the first five of the ranking, from Heron Vale's best strip" {
  tab = open_tab("/")
  tab.click("Strips")
  ranking =
    rank_strips(first_valley.basin, first_valley.start, all_of(first_valley.basin), for_soil)
  expect List.filled_by(tab.count(css(".plot")), at => strip_plot(tab, at + 1))
    == ranking[..5].map(strip => strip.cells.sorted())

  // This figure was recorded, and not worked out.
  expect tab.texts(css(".choices b"))[0] == "2,566 kg"
}

test "planting a strip paints just its plot, even on a double click, and ranks the rest again" {
  tab = open_tab("/")
  tab.click("Strips")
  plot = strip_plot(tab, 2)
  tab.click("Show the land that feeds strip 2")
  land = drawn(tab, ".catchment")
  expect plot.all(cell => land.has(cell))
  tab.double_click("Plant strip 2")
  expect painted_strips(tab) == plot and strip_plot(tab, 2) != plot
  tab.click("Undo")
  expect strip_plot(tab, 2) == plot
}

test "Otter Dale's first strip is the five cells of bank that keep back the most" {
  otter = Valley.numbered(4)
  bank: List<Size> = [946, 1006, 1066, 1126, 1187]
  soil = [otter.start, otter.basin.plant(otter.start, bank, :strip)].map(
    covers => route(otter.basin, covers, Rates {}, :thunderstorm).totals.leaving.soil
  )

  tab = open_tab("/")
  tab.type("Valley", "Otter Dale")
  tab.click("Strips")
  expect tab.texts(css(".choices b"))[0] == amount_text(soil[0] - soil[1], :soil)
  expect strip_plot(tab, 1) == bank
}

test "Show outlines what each of Heron Vale's strips filters, and its row gives that area" {
  set_time_limit(120s)
  tab = open_with("Trace")
  tab.click("Strips")
  for at, size in [115, 101, 57, 105, 70] {
    tab.click("Show the land that feeds strip {at + 1}")
    expect drawn(tab, ".catchment").size == size
  }

  expect tab.texts(css(".choices small")).map(row => row.cut_text(", filters ").1 else "")
    == ["4.60 ha", "4.04 ha", "2.28 ha", "4.20 ha", "2.80 ha"]
  expect tab.texts(css(".choices b"))
    == ["2,566 kg", "1,863 kg", "1,608 kg", "1,592 kg", "1,297 kg"]

  land = drawn(tab, ".catchment")
  tab.click("Traced cell")
  expect tab.texts(css(".fed-by b")) == ["2.80 ha"] and tab.count(css(".ledger")) == 0
  tab.click("Strips")
  tab.click("Plant strip 5")
  expect drawn(tab, ".catchment") == land and way_onward(tab) == [cell_at(59, 20)]
  stroke(tab, [cell_at(59, 20)])
  expect drawn(tab, ".catchment").size == 2400 and tab.count(css(".ledger")) == 1
}

test "a strip with a gap in it leaves out the gap, and the hillside that drains there" {
  tab = open_with("Forest")
  gap = cell_at(44, 12)
  stroke(tab, [gap])
  tab.click("Strips")
  expect strip_plot(tab, 1) == [cell_at(43, 10), cell_at(44, 11), cell_at(45, 13), cell_at(45, 14)]
  expect tab.texts(css(".choices b"))[0] == "2,400 kg"
  tab.click("Show the land that feeds strip 1")
  land = drawn(tab, ".catchment")
  expect land.size == 94 and not land.has(gap)
  expect tab.texts(css(".choices small"))[0].ends_with(", filters 3.76 ha")
}

test "any strip's outline is just the land whose runoff first meets water at that strip" {
  set_time_limit(120s)
  name = each(ValleyName.all)
  basin = Valley.numbered(name.number).basin
  first_water = map_grid.cells().map(cell => {
    basin.drainage.path_from(cell).first_where(step => basin.sites[step].place != :hillside)
  })

  // The scattered forest leaves gaps in the strips.
  var plan = Plan { valley: name }
  plan.paintings[name] =
    List.filled_by(2400, cell => if cell % 7 == 0 { Cover.forest } else { :field })
  tab = open_plan(plan)
  for measure in Measure.all {
    tab.click("Strips")
    tab.click("Keep back {measure.name}")
    for rank in 1..=5 {
      plot = strip_plot(tab, rank)
      land = map_grid.cells().filter(cell => first_water[cell] is some(bank) and plot.has(bank))
      tab.click("Show the land that feeds strip {rank}")
      expect drawn(tab, ".catchment") == land
      expect tab.texts(css(".choices small"))[rank - 1].ends_with(" {area_text(land.size)}")
      onward = way_onward(tab)
      expect plot.has(onward[0]) and not onward[1..].any(cell => plot.has(cell))
      expect onward == basin.drainage.path_from(onward[0])
    }
  }
}

// The claim on a strip's figure takes it that the planted map can be routed, so this tries that
// where the sums are largest.
test "at the harshest rates, each listed strip can be planted, and keeps back just its figure" {
  set_time_limit(120s)
  (name, measure) = (each(ValleyName.all), each(Measure.all))
  usual = Rates {}
  rates = Rates {
    forest: harshest(usual.forest),
    field: harshest(usual.field),
    pavement: harshest(usual.pavement),
    wetland: harshest(usual.wetland),
    strip: CoverRates { ..harshest(usual.strip), holds: 2000, traps: 100 },
    pond_room: 0,
    pond_traps: 0,
  }

  valley = Valley.numbered(name.number)
  question = Question { rates, storm: :cloudburst, measure }
  strips = rank_strips(valley.basin, valley.start, all_of(valley.basin), question)[..5]

  tab = open_plan(Plan { valley: name, storm: :cloudburst, rates })
  was = exactly_leaving(tab, measure)
  tab.click("Strips")
  tab.click("Keep back {measure.name}")
  expect tab.texts(css(".choices b")) == strips.map(strip => amount_text(strip.kept, measure))
  for at, strip in strips {
    tab.click("Strips")
    tab.click("Plant strip {at + 1}")
    expect was - exactly_leaving(tab, measure) == strip.kept
    tab.click("Undo")
  }
}

fn harshest(rates: CoverRates) -> CoverRates {
  CoverRates { ..rates, soaks: 0, sheds: 100, erodes: 50_000 }
}

test "whatever comes after Show, a strip's outline stays on its land until the valley changes" {
  set_time_limit(120s)
  interruption = each(Interruption.all)
  tab = open_with("Trace")
  tab.click("Strips")
  tab.click("Show the land that feeds strip 1")
  land = drawn(tab, ".catchment")
  tab.click("Plant strip 1")
  interrupt(tab, interruption)
  if interruption is :valley | :their_valley {
    expect tab.count(css(".catchment")) == 0
  } else {
    expect drawn(tab, ".catchment") == land
  }
}
