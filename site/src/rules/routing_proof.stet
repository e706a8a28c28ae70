// The lemmas behind the claims in routing.stet.
part of routing

spec fn is_all_passed_on(basin: Basin, flows: [Flow], inflows: [Inflow], leaving: Load) -> Bool {
  flows.size == basin.sites.size
    and inflows.size == flows.size
    and leaves_the_map(basin, flows, leaving)
    and every cell, inflow in inflows { is_gathered(basin, flows, cell, inflow) }
}

spec fn arrived(inflows: [Inflow], leaving: Load, measure: Measure) -> Int {
  inflows.sum(inflow => all_of(inflow, measure)) + leaving.of(measure)
}

spec fn taken_in(flows: [Flow], measure: Measure) -> Int {
  flows.sum(flow => all_of(flow.inflow, measure))
}

spec fn all_of(inflow: Inflow, measure: Measure) -> Int {
  inflow.overland.of(measure) + inflow.stream.of(measure)
}

// If just one of a cell's feeders changes, then what the others pass to it stays the same.
proof fn one_feeder_changes(basin: Basin, was: [Flow], now: [Flow], from: Cell, to: Cell?) {
  require was.size == basin.sites.size and now.size == was.size and from < was.size
  require every other in 0..was.size {
    if other != from and basin.drainage.next[other] == to { now[other] == was[other] }
  }

  claim is_rest_same(basin, was, now, from, to, false, :water)
  claim is_rest_same(basin, was, now, from, to, false, :soil)
  claim is_rest_same(basin, was, now, from, to, true, :water)
  claim is_rest_same(basin, was, now, from, to, true, :soil)

  prove every by_stream: Bool {
    every measure: Measure { is_rest_same(basin, was, now, from, to, by_stream, measure) }
  } by {
    sum_differs_at(
      range_list(0, was.size),
      from,
      other => passed(basin, now, other, to, by_stream, measure),
      other => passed(basin, was, other, to, by_stream, measure),
    )
  }
}

spec fn is_rest_same(
  basin: Basin,
  was: [Flow],
  now: [Flow],
  from: Cell,
  to: Cell?,
  by_stream: Bool,
  measure: Measure,
) -> Bool {
  require was.size == basin.sites.size and now.size == was.size

  passed_to(basin, now, to, by_stream, measure) - passed(basin, now, from, to, by_stream, measure)
    == passed_to(basin, was, to, by_stream, measure)
      - passed(basin, was, from, to, by_stream, measure)
}

proof fn gathers_the_same(
  basin: Basin,
  was: [Flow],
  now: [Flow],
  cell: Cell,
  a: Inflow,
  b: Inflow,
) {
  require was.size == basin.sites.size and now.size == was.size
  require is_gathered(basin, was, cell, a) and is_gathered(basin, now, cell, b)
  require every from in 0..was.size {
    if basin.drainage.next[from] == cell { now[from] == was[from] }
  }

  claim a == b

  prove every by_stream: Bool {
    every measure: Measure {
      passed_to(basin, now, cell, by_stream, measure)
        == passed_to(basin, was, cell, by_stream, measure)
    }
  }
}

proof fn reaches_further(drainage: Drainage, start: Cell, from: Cell, to: Cell) {
  require start < drainage.next.size and from < drainage.next.size and drainage.next[from] == to
  claim if drainage.reaches(start, from) { drainage.reaches(start, to) }
  decreases drainage.order.ranks[start]

  if drainage.next[start] is some(below) { reaches_further(drainage, below, from, to) }
}
