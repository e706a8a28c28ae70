// Follows a storm over the whole basin, from the highest cell to the lowest.
import ./basin { Basin }
import ./drainage { Drainage }
import ./grid { Cell }
import ./land { Cover, Rates, Storm }
import ./question { Question }
import ./runoff { Amount, Flow, Inflow, Load, Measure, Site, cell_square_meters, flow_through }

part routing_proof

pub data Totals {
  rain: Amount = 0,
  soaked: Amount = 0,
  shed: Load = Load {},
  held: Load = Load {},
  leaving: Load = Load {},
}

pub type Outcome { pub readonly flows: List<Flow>, pub readonly totals: Totals }
  // To the liter, the rain equals what soaks in, what's held and what leaves the map.
  claim @totals.rain == @totals.soaked + @totals.held.water + @totals.leaving.water
  // To the gram, all the soil that's washed off is held or leaves the map.
  claim @totals.shed.soil == @totals.held.soil + @totals.leaving.soil
  claim adds_up(@flows, @totals)

pub fn route(basin: Basin, covers: [Cover], rates: Rates, storm: Storm) -> Outcome {
  require covers.size == basin.sites.size
  claim result.totals.rain == covers.size * storm.depth * cell_square_meters
  claim is_routed(basin, covers, rates, storm, result.flows)
  claim leaves_the_map(basin, result.flows, result.totals.leaving)

  var flows = List.filled(covers.size, Flow {}), inflows = List.filled(covers.size, Inflow {})
  rain = storm.depth * cell_square_meters
  var totals = Totals { rain: covers.size * rain }
  spec ranks = basin.drainage.order.ranks
  for rank, cell in reverse basin.drainage.order.cells {
    invariant every c in 0..covers.size {
      if ranks[c] < rank {
        flows[c] == Flow {}
      } else {
        flows[c].inflow == inflows[c]
          and is_treated(basin.sites[c], covers[c], rates, storm, flows[c])
      }
    }

    invariant is_all_passed_on(basin, flows, inflows, totals.leaving) and adds_up(flows, totals)
    invariant (covers.size - rank) * rain + taken_in(flows, :water)
      == totals.soaked + totals.held.water + arrived(inflows, totals.leaving, :water)
    invariant totals.shed.soil + taken_in(flows, :soil)
      == totals.held.soil + arrived(inflows, totals.leaving, :soil)

    flow = flow_through(basin.sites[cell], covers[cell], rates, storm, inflows[cell])
    totals.soaked += flow.soaked
    totals.shed = totals.shed.plus(flow.shed)
    totals.held = totals.held.plus(flow.held)
    pass_on(basin, cell, flow, edit flows, edit inflows, edit totals.leaving)
  }

  Outcome { flows, totals }
}

// Records a cell's flow, and sends what comes out of it to the cell below or off the map.
fn pass_on(
  basin: Basin,
  cell: Cell,
  flow: Flow,
  edit flows: List<Flow>,
  edit inflows: List<Inflow>,
  edit leaving: Load,
) {
  proved require cell < flows.size and flows[cell] == Flow {}
  proved require is_all_passed_on(basin, flows, inflows, leaving)
  claim is_all_passed_on(basin, flows, inflows, leaving)
  claim flows == (old flows).with_item_at(cell, flow)
  claim every c, inflow in inflows { basin.drainage.next[cell] == c or inflow == (old inflows)[c] }
  claim arrived(inflows, leaving, :water)
    == arrived(old inflows, old leaving, :water) + flow.out.water
  claim arrived(inflows, leaving, :soil) == arrived(old inflows, old leaving, :soil) + flow.out.soil

  spec was = flows
  flows[cell] = flow
  match basin.drainage.next[cell] {
    some(below) => inflows[below].add(flow.out, basin.sites[cell].place)
    none => leaving = leaving.plus(flow.out)
  }

  proof one_feeder_changes(basin, was, flows, cell, none)
  prove every c in 0..inflows.size { is_gathered(basin, flows, c, inflows[c]) } by {
    one_feeder_changes(basin, was, flows, cell, c)
  }
}

// A map that a question's storm has been routed over once, so that advice can try many small
// changes to it quickly.
pub type Baseline {
  pub readonly basin: read Basin,
  pub readonly covers: [Cover],
  pub readonly question: Question,
  flows: List<Flow>,
}
  claim route(@basin, @covers, @question.rates, @question.storm) returns _
    and @flows == route(@basin, @covers, @question.rates, @question.storm).flows
  claim is_routed(@basin, @covers, @question.rates, @question.storm, @flows)

pub fn Baseline.new(basin: Basin, covers: [Cover], question: Question) -> Baseline {
  flows = route(basin, covers, question.rates, question.storm).flows
  Baseline { basin, covers, question, flows }
}

// How much less would leave the map if some cells had another cover. They all lie on the path
// downstream from `start`. Repainting changes nothing but that path, so only it is worked out
// again.
pub fn Baseline.kept_by_repainting(self, start: Cell, cells: [Cell], cover: Cover) -> Int {
  proved require start < @covers.size
  proved require every cell in cells { @basin.drainage.reaches(start, cell) }
  claim keeps_back(@basin, @covers, @question, cells, cover, result)
  spec painted = with_cover(@covers, cells, cover)
  claim every now: List<Flow> {
    if is_routed(@basin, painted, @question.rates, @question.storm, now) {
      result
        == passed_off(@basin, @flows, @question.measure)
          - passed_off(@basin, now, @question.measure)
    }
  }

  Baseline { basin, covers, flows, .. } = self
  Question { rates, storm, measure } = @question
  var cell = start
  first_cover = if cells.has(start) { cover } else { covers[start] }
  var out = flow_through(basin.sites[start], first_cover, rates, storm, flows[start].inflow).out
  prove every now: List<Flow> {
    if is_routed(basin, painted, rates, storm, now) { now[start].out == out }
  } by {
    arrives_as_before(basin, rates, storm, covers, flows, painted, now, start)
  }

  while basin.drainage.next[cell] is some(below) {
    // `cell` is on the path from `start`, and `out` is what it passes on once that's repainted.
    invariant cell < covers.size and basin.drainage.reaches(start, cell)
    invariant every now: List<Flow> {
      if is_routed(basin, painted, rates, storm, now) { now[cell].out == out }
    }

    var inflow = copy flows[below].inflow
    inflow.swap(flows[cell].out, out, basin.sites[cell].place)
    next_cover = if cells.has(below) { cover } else { covers[below] }
    out = flow_through(basin.sites[below], next_cover, rates, storm, inflow).out
    prove every now: List<Flow> {
      if is_routed(basin, painted, rates, storm, now) { now[below].out == out }
    } by {
      change_takes_one_path(basin, rates, storm, covers, flows, painted, now, start, cell)
      prove now[below].inflow == inflow
      prove is_treated(basin.sites[below], next_cover, rates, storm, now[below])
    }

    proof reaches_further(basin.drainage, start, cell, below)
    cell = below
  }

  prove every now: List<Flow> {
    if is_routed(basin, painted, rates, storm, now) {
      flows[cell].out.of(measure) - out.of(measure)
        == passed_off(basin, flows, measure) - passed_off(basin, now, measure)
    }
  } by {
    change_takes_one_path(basin, rates, storm, covers, flows, painted, now, start, cell)
  }

  flows[cell].out.of(measure) - out.of(measure)
}

pub spec fn with_cover(covers: [Cover], cells: [Cell], cover: Cover) -> [Cover] {
  List.filled_by(covers.size, cell => if cells.has(cell) { cover } else { covers[cell] })
}

// Whether giving these cells this cover, and routing the whole storm again, lets that much less
// leave the map.
pub spec fn keeps_back(
  basin: Basin,
  covers: [Cover],
  question: Question,
  cells: [Cell],
  cover: Cover,
  kept: Int,
) -> Bool {
  opaque

  route(basin, covers, question.rates, question.storm) returns _ and every painted: List<Cover> {
    if painted == with_cover(covers, cells, cover) {
      is_lower_by(basin, covers, painted, question, kept)
    }
  }
}

// Whether that much less leaves the map with `painted` than with `covers`.
pub spec fn is_lower_by(
  basin: Basin,
  covers: [Cover],
  painted: [Cover],
  question: Question,
  kept: Int,
) -> Bool {
  Question { rates, storm, measure } = question
  if route(basin, painted, rates, storm) returns now {
    route(basin, covers, rates, storm) returns _
      and kept
        == route(basin, covers, rates, storm).totals.leaving.of(measure)
          - now.totals.leaving.of(measure)
  }
}

spec fn passed_off(basin: Basin, flows: [Flow], measure: Measure) -> Int {
  require flows.size == basin.sites.size

  passed_to(basin, flows, none, false, measure) + passed_to(basin, flows, none, true, measure)
}

spec fn adds_up(flows: [Flow], totals: Totals) -> Bool {
  totals.soaked == flows.sum(flow => flow.soaked)
    and totals.shed.soil == flows.sum(flow => flow.shed.soil)
    and totals.held.water == flows.sum(flow => flow.held.water)
    and totals.held.soil == flows.sum(flow => flow.held.soil)
}

// Each cell takes in just what its neighbors pass to it, and treats that by its own cover.
spec fn is_routed(
  basin: Basin,
  covers: [Cover],
  rates: Rates,
  storm: Storm,
  flows: [Flow],
) -> Bool {
  flows.size == basin.sites.size
    and covers.size == flows.size
    and (every cell in 0..flows.size { is_gathered(basin, flows, cell, flows[cell].inflow) })
    and every cell in 0..flows.size {
      is_treated(basin.sites[cell], covers[cell], rates, storm, flows[cell])
    }
}

spec fn is_treated(site: Site, cover: Cover, rates: Rates, storm: Storm, flow: Flow) -> Bool {
  opaque

  flow_through(site, cover, rates, storm, flow.inflow) returns _
    and flow_through(site, cover, rates, storm, flow.inflow) == flow
}

spec fn is_gathered(basin: Basin, flows: [Flow], cell: Cell?, inflow: Inflow) -> Bool {
  require flows.size == basin.sites.size

  inflow.overland.water == passed_to(basin, flows, cell, false, :water)
    and inflow.overland.soil == passed_to(basin, flows, cell, false, :soil)
    and inflow.stream.water == passed_to(basin, flows, cell, true, :water)
    and inflow.stream.soil == passed_to(basin, flows, cell, true, :soil)
}

spec fn leaves_the_map(basin: Basin, flows: [Flow], load: Load) -> Bool {
  require flows.size == basin.sites.size

  load.water == passed_off(basin, flows, :water) and load.soil == passed_off(basin, flows, :soil)
}

// All that's passed to a cell, or off the map for none, either by stream or across the ground.
spec fn passed_to(
  basin: Basin,
  flows: [Flow],
  cell: Cell?,
  by_stream: Bool,
  measure: Measure,
) -> Int {
  require flows.size == basin.sites.size

  range_list(0, flows.size).sum(from => passed(basin, flows, from, cell, by_stream, measure))
}

spec fn passed(
  basin: Basin,
  flows: [Flow],
  from: Int,
  to: Cell?,
  by_stream: Bool,
  measure: Measure,
) -> Int {
  if 0 <= from < flows.size
      and from < basin.sites.size
      and basin.drainage.next[from] == to
      and (basin.sites[from].place != :hillside) == by_stream {
    flows[from].out.of(measure)
  } else {
    0
  }
}

// Repainting changes results only there and downstream, however many cells are repainted. `was` and
// `now` are any two results of `route`, whose maps agree on the land that feeds `cell`.
pub proof fn repainting_is_local(
  basin: Basin,
  rates: Rates,
  storm: Storm,
  before: [Cover],
  was: [Flow],
  after: [Cover],
  now: [Flow],
  cell: Cell,
) {
  require is_routed(basin, before, rates, storm, was) and is_routed(basin, after, rates, storm, now)
  require cell < before.size
  require every other in 0..before.size {
    if basin.drainage.reaches(other, cell) { after[other] == before[other] }
  }

  claim now[cell] == was[cell]
  decreases basin.drainage.order.cells.size - basin.drainage.order.ranks[cell]

  prove every from in 0..was.size {
    if basin.drainage.next[from] == cell { now[from] == was[from] }
  } by {
    prove every other in 0..was.size {
      if basin.drainage.reaches(other, from) { basin.drainage.reaches(other, cell) }
    } by {
      reaches_further(basin.drainage, other, from, cell)
    }

    repainting_is_local(basin, rates, storm, before, was, after, now, from)
  }

  gathers_the_same(basin, was, now, cell, was[cell].inflow, now[cell].inflow)
}

// In any result of `route`, each cell holds or passes on all that it sheds or that drains to it.
pub proof fn routing_conserves(
  basin: Basin,
  covers: [Cover],
  rates: Rates,
  storm: Storm,
  flows: [Flow],
) {
  require is_routed(basin, covers, rates, storm, flows)
  claim is_conserved(basin.drainage, flows)

  prove every cell in 0..flows.size {
    every measure: Measure {
      drained_to(basin.drainage, flows, cell, measure) == all_of(flows[cell].inflow, measure)
    }
  } by {
    drains_either_way(basin, flows, cell, measure, flows.size)
  }
}

pub spec fn is_conserved(drainage: Drainage, flows: [Flow]) -> Bool {
  flows.size == drainage.next.size and every cell, flow in flows {
    every measure: Measure {
      drained_to(drainage, flows, cell, measure) + flow.shed.of(measure)
        == flow.held.of(measure) + flow.out.of(measure)
    }
  }
}

pub spec fn drained_to(drainage: Drainage, flows: [Flow], to: Int, measure: Measure) -> Int {
  range_list(0, flows.size).sum(from => sent(drainage, flows, from, to, measure))
}

pub spec fn sent(drainage: Drainage, flows: [Flow], from: Int, to: Int, measure: Measure) -> Int {
  if 0 <= from < flows.size
      and from < drainage.next.size
      and drainage.next[from] is some(below)
      and below == to {
    flows[from].out.of(measure)
  } else {
    0
  }
}
