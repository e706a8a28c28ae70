import test_tabs { css }
import ../helpers { bar_length, number_in, open_plan, open_with, outcome, stroke }
import ../plan { Plan, ValleyName }
import ../rules/land { CoverRates, Rates }
import ../rules/routing { route }
import ../valley/valley { Valley }

test "the figures add up to the rain, and to the soil that was washed off" with test_tabs {
  tab = open_with("Wetland")
  tab.click("Cloudburst 100 mm")
  tab.click("All the rain")
  stroke(tab, [1000, 1002])

  // 100 mm on 1,200 by 800 meters is 96 million liters.
  totals = tab.texts(css(".account .number")).map(number_in)
  shares = tab.texts(css(".account dd")).map(number_in)
  expect totals == [96_000_000, shares[3..].sum()] and shares[..3].sum() == 96_000_000

  rules = outcome(cells: [1000, 1001, 1002], storm: :cloudburst).totals
  expect shares
    == [rules.soaked, rules.held.water, rules.leaving.water, rules.held.soil, rules.leaving.soil]
}

test "the bar and the percentages show the same shares of the rain" with test_tabs {
  tab = open_with("Wetland")
  tab.click("All the rain")
  totals = outcome().totals
  for at, liters in [totals.soaked, totals.held.water, totals.leaving.water] {
    percent = (F64(liters) / 480_000.0).to_fixed(1)
    expect tab.texts(css(".account dt small"))[at] == "{percent}%"
    expect bar_length(tab, ".account:first-of-type .shares :nth-child({at + 1})").to_fixed(1)
      == percent
  }
}

// These rates make products that are too large for JavaScript's own numbers.
test "the accounts are exact in every valley, at the harshest rates" with test_tabs {
  set_time_limit(120s)
  bare = CoverRates { soaks: 0, sheds: 100, erodes: 50_000, holds: 0, traps: 0 }
  wetland = CoverRates { ..bare, holds: 2000, traps: 100 }
  rates = Rates { forest: bare, field: bare, pavement: bare, wetland, pond_room: 0, pond_traps: 99 }
  plan = Plan { valley: each(ValleyName.all), storm: :cloudburst, rates }
  tab = open_plan(plan)
  tab.click("All the rain")
  valley = Valley.numbered(plan.valley.number)
  rules = route(valley.basin, valley.start, rates, :cloudburst).totals
  expect tab.texts(css(".account dd")).map(number_in)
    == [0, rules.held.water, rules.leaving.water, rules.held.soil, rules.leaving.soil]
}
