// What a storm does at a traced place, which is one cell of land or the whole of a pond.
import ./drainage { Drainage }
import ./grid { Cell }
import ./runoff { Flow, Load }

pub data Ledger { arriving: Load = Load {}, shed: Load = Load {}, held: Load = Load {}, out: Load }

pub fn Ledger.at(drainage: Drainage, flows: [Flow], cell: Cell) -> Ledger {
  outlets = drainage.outlets()
  outlet = outlets[cell]
  var ledger = Ledger { out: flows[outlet].out }
  for at, flow in flows {
    if outlets[at] == outlet {
      ledger.shed = ledger.shed.plus(flow.shed)
      ledger.held = ledger.held.plus(flow.held)
    } else if drainage.next[at] is some(below) and outlets[below] == outlet {
      ledger.arriving = ledger.arriving.plus(flow.out)
    }
  }

  ledger
}
