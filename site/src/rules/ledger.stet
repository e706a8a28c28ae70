// What a storm does at a traced place, which is one cell of land or the whole of a pond.
import ./drainage { Drainage }
import ./grid { Cell }
import ./routing { drained_to, is_conserved, sent }
import ./runoff { Flow, Load, Measure }

part ledger_proof

pub data Ledger { arriving: Load = Load {}, shed: Load = Load {}, held: Load = Load {}, out: Load }

pub fn Ledger.at(drainage: Drainage, flows: [Flow], cell: Cell) -> Ledger {
  require flows.size == drainage.next.size and cell < flows.size

  // The figures depend only on the outlet, and not on which of a pond's cells was traced.
  claim result.out == flows[drainage.outlet_of(cell)].out
  claim every measure: Measure {
    has_added(result, drainage, flows, drainage.outlet_of(cell), measure, flows.size)
  }

  // What arrives plus what's shed equals what's held plus what's passed on.
  claim every measure: Measure {
    if is_conserved(drainage, flows) {
      result.arriving.of(measure) + result.shed.of(measure)
        == result.held.of(measure) + result.out.of(measure)
    }
  }

  outlets = drainage.outlets()
  outlet = outlets[cell]
  var ledger = Ledger { out: flows[outlet].out }
  for at, flow in flows {
    invariant has_added(ledger, drainage, flows, outlet, :water, at)
    invariant has_added(ledger, drainage, flows, outlet, :soil, at)

    if outlets[at] == outlet {
      ledger.shed = ledger.shed.plus(flow.shed)
      ledger.held = ledger.held.plus(flow.held)
    } else if drainage.next[at] is some(below) and outlets[below] == outlet {
      ledger.arriving = ledger.arriving.plus(flow.out)
    }
  }

  prove every measure: Measure {
    if is_conserved(drainage, flows) {
      ledger.arriving.of(measure) + ledger.shed.of(measure)
        == ledger.held.of(measure) + ledger.out.of(measure)
    }
  } by {
    balances_so_far(drainage, flows, outlet, measure, flows.size)
    taken_is_given(drainage, flows, outlet, measure)
  }

  ledger
}

// Whether a ledger has the sums over the map's first `count` cells.
spec fn has_added(
  ledger: Ledger,
  drainage: Drainage,
  flows: [Flow],
  outlet: Cell,
  measure: Measure,
  count: Int,
) -> Bool {
  cells = range_list(0, count)
  ledger.arriving.of(measure) == cells.sum(at => arrives(drainage, flows, outlet, measure, at))
    and ledger.shed.of(measure)
      == cells.sum(at => own(drainage, flows, outlet, at).shed.of(measure))
    and ledger.held.of(measure)
      == cells.sum(at => own(drainage, flows, outlet, at).held.of(measure))
}

spec fn is_part(drainage: Drainage, outlet: Cell, cell: Int) -> Bool {
  0 <= cell < drainage.next.size and drainage.outlet_of(cell) == outlet
}

// A cell's flow if it's part of the place, and otherwise nothing.
spec fn own(drainage: Drainage, flows: [Flow], outlet: Cell, cell: Int) -> Flow {
  if is_part(drainage, outlet, cell) and cell < flows.size { flows[cell] } else { Flow {} }
}

// What a cell passes to the place from outside it.
spec fn arrives(
  drainage: Drainage,
  flows: [Flow],
  outlet: Cell,
  measure: Measure,
  from: Int,
) -> Int {
  if is_part(drainage, outlet, from) { 0 } else { given(drainage, flows, outlet, measure, from) }
}

// What a cell passes to any part of the place.
spec fn given(drainage: Drainage, flows: [Flow], outlet: Cell, measure: Measure, from: Int) -> Int {
  if 0 <= from < drainage.next.size
      and drainage.next[from] is some(to)
      and is_part(drainage, outlet, to) {
    sent(drainage, flows, from, to, measure)
  } else {
    0
  }
}
