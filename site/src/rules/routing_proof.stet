// The lemmas behind the claims in routing.stet.
part of routing

spec fn is_all_passed_on(basin: Basin, flows: [Flow], inflows: [Inflow], leaving: Load) -> Bool {
  flows.size == basin.sites.size
    and inflows.size == flows.size
    and leaves_the_map(basin, flows, leaving)
    and every cell, inflow in inflows { is_gathered(basin, flows, cell, inflow) }
}

spec fn arrived(inflows: [Inflow], leaving: Load, measure: Measure) -> Int {
  inflows.sum(inflow => all_of(inflow, measure)) + leaving.of(measure)
}

spec fn taken_in(flows: [Flow], measure: Measure) -> Int {
  flows.sum(flow => all_of(flow.inflow, measure))
}

spec fn all_of(inflow: Inflow, measure: Measure) -> Int {
  inflow.overland.of(measure) + inflow.stream.of(measure)
}

// If just one of a cell's feeders changes, then what the others pass to it stays the same.
proof fn one_feeder_changes(basin: Basin, was: [Flow], now: [Flow], from: Cell, to: Cell?) {
  require was.size == basin.sites.size and now.size == was.size and from < was.size
  require every other in 0..was.size {
    if other != from and basin.drainage.next[other] == to { now[other] == was[other] }
  }

  claim is_rest_same(basin, was, now, from, to, false, :water)
  claim is_rest_same(basin, was, now, from, to, false, :soil)
  claim is_rest_same(basin, was, now, from, to, true, :water)
  claim is_rest_same(basin, was, now, from, to, true, :soil)

  prove every by_stream: Bool {
    every measure: Measure { is_rest_same(basin, was, now, from, to, by_stream, measure) }
  } by {
    sum_differs_at(
      range_list(0, was.size),
      from,
      other => passed(basin, now, other, to, by_stream, measure),
      other => passed(basin, was, other, to, by_stream, measure),
    )
  }
}

spec fn is_rest_same(
  basin: Basin,
  was: [Flow],
  now: [Flow],
  from: Cell,
  to: Cell?,
  by_stream: Bool,
  measure: Measure,
) -> Bool {
  require was.size == basin.sites.size and now.size == was.size

  passed_to(basin, now, to, by_stream, measure) - passed(basin, now, from, to, by_stream, measure)
    == passed_to(basin, was, to, by_stream, measure)
      - passed(basin, was, from, to, by_stream, measure)
}

proof fn gathers_the_same(
  basin: Basin,
  was: [Flow],
  now: [Flow],
  cell: Cell,
  a: Inflow,
  b: Inflow,
) {
  require was.size == basin.sites.size and now.size == was.size
  require is_gathered(basin, was, cell, a) and is_gathered(basin, now, cell, b)
  require every from in 0..was.size {
    if basin.drainage.next[from] == cell { now[from] == was[from] }
  }

  claim a == b

  prove every by_stream: Bool {
    every measure: Measure {
      passed_to(basin, now, cell, by_stream, measure)
        == passed_to(basin, was, cell, by_stream, measure)
    }
  }
}

proof fn reaches_further(drainage: Drainage, start: Cell, from: Cell, to: Cell) {
  require start < drainage.next.size and from < drainage.next.size and drainage.next[from] == to
  claim if drainage.reaches(start, from) { drainage.reaches(start, to) }
  decreases drainage.order.ranks[start]

  if drainage.next[start] is some(below) { reaches_further(drainage, below, from, to) }
}

proof fn reaches_only_lower(drainage: Drainage, from: Cell, to: Cell) {
  require from < drainage.next.size and to < drainage.next.size
  claim if drainage.reaches(from, to) { drainage.order.ranks[to] <= drainage.order.ranks[from] }
}

// If a path misses a cell, it misses all the land that feeds that cell.
proof fn path_keeps_clear(drainage: Drainage, start: Cell, missed: Cell) {
  require start < drainage.next.size and not drainage.reaches(start, missed)
  claim every other in 0..drainage.next.size {
    not (drainage.reaches(start, other) and drainage.reaches(other, missed))
  }

  decreases drainage.order.ranks[start]

  if drainage.next[start] is some(below) { path_keeps_clear(drainage, below, missed) }
}

// Water comes to a cell through only one of its feeders.
proof fn reaches_one_feeder(drainage: Drainage, start: Cell, a: Cell, b: Cell) {
  require start < drainage.next.size and a < drainage.next.size and b < drainage.next.size
  require a != b and drainage.next[a] == drainage.next[b]
  claim not (drainage.reaches(start, a) and drainage.reaches(start, b))
  decreases drainage.order.ranks[start]

  if drainage.next[start] is some(below) {
    reaches_one_feeder(drainage, below, a, b)
    reaches_only_lower(drainage, below, a)
    reaches_only_lower(drainage, below, b)
  }
}

// Repainting a cell and the path below it doesn't change what comes to that cell.
proof fn arrives_as_before(
  basin: Basin,
  rates: Rates,
  storm: Storm,
  before: [Cover],
  was: [Flow],
  after: [Cover],
  now: [Flow],
  painted: Cell,
) {
  require is_routed(basin, before, rates, storm, was) and is_routed(basin, after, rates, storm, now)
  require painted < before.size
  require every other in 0..before.size {
    basin.drainage.reaches(painted, other) or after[other] == before[other]
  }

  claim now[painted].inflow == was[painted].inflow

  prove every from in 0..was.size {
    if basin.drainage.next[from] == painted { now[from] == was[from] }
  } by {
    reaches_only_lower(basin.drainage, painted, from)
    path_keeps_clear(basin.drainage, painted, from)
    repainting_is_local(basin, rates, storm, before, was, after, now, from)
  }

  gathers_the_same(basin, was, now, painted, was[painted].inflow, now[painted].inflow)
}

// When only one path is repainted, all that joins it is as it was.
proof fn change_takes_one_path(
  basin: Basin,
  rates: Rates,
  storm: Storm,
  before: [Cover],
  was: [Flow],
  after: [Cover],
  now: [Flow],
  painted: Cell,
  cell: Cell,
) {
  require is_routed(basin, before, rates, storm, was) and is_routed(basin, after, rates, storm, now)
  require painted < before.size
  require every other in 0..before.size {
    basin.drainage.reaches(painted, other) or after[other] == before[other]
  }

  require cell < before.size and basin.drainage.reaches(painted, cell)

  spec to = basin.drainage.next[cell]
  claim is_rest_same(basin, was, now, cell, to, false, :water)
  claim is_rest_same(basin, was, now, cell, to, false, :soil)
  claim is_rest_same(basin, was, now, cell, to, true, :water)
  claim is_rest_same(basin, was, now, cell, to, true, :soil)

  prove every other in 0..was.size {
    if other != cell and basin.drainage.next[other] == to { now[other] == was[other] }
  } by {
    reaches_one_feeder(basin.drainage, painted, cell, other)
    path_keeps_clear(basin.drainage, painted, other)
    repainting_is_local(basin, rates, storm, before, was, after, now, other)
  }

  one_feeder_changes(basin, was, now, cell, to)
}

// All that drains to a cell comes either across the ground or by stream.
proof fn drains_either_way(basin: Basin, flows: [Flow], to: Cell, measure: Measure, count: Int) {
  require flows.size == basin.sites.size and 0 <= count

  spec cells = range_list(0, count)
  claim cells.sum(from => sent(basin.drainage, flows, from, to, measure))
    == cells.sum(from => passed(basin, flows, from, to, false, measure))
      + cells.sum(from => passed(basin, flows, from, to, true, measure))

  decreases count

  if count > 0 { drains_either_way(basin, flows, to, measure, count - 1) }
}
