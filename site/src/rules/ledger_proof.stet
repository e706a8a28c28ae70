// The lemmas behind the claim that a ledger balances.
part of ledger

// What a part of the place gets from any cell.
spec fn taken(drainage: Drainage, flows: [Flow], outlet: Cell, measure: Measure, to: Int) -> Int {
  if is_part(drainage, outlet, to) { drained_to(drainage, flows, to, measure) } else { 0 }
}

// Each cell balances by itself, so a ledger is out only by what's been given and not yet taken.
proof fn balances_so_far(
  drainage: Drainage,
  flows: [Flow],
  outlet: Cell,
  measure: Measure,
  count: Int,
) {
  require is_conserved(drainage, flows) and is_part(drainage, outlet, outlet)
  require 0 <= count <= flows.size

  spec cells = range_list(0, count)
  claim cells.sum(at => arrives(drainage, flows, outlet, measure, at))
      + cells.sum(at => own(drainage, flows, outlet, at).shed.of(measure))
      - cells.sum(at => own(drainage, flows, outlet, at).held.of(measure))
      - (if outlet < count { flows[outlet].out.of(measure) } else { 0 })
    == cells.sum(at => given(drainage, flows, outlet, measure, at))
      - cells.sum(at => taken(drainage, flows, outlet, measure, at))

  decreases count

  if count > 0 { balances_so_far(drainage, flows, outlet, measure, count - 1) }
}

proof fn taken_is_given(drainage: Drainage, flows: [Flow], outlet: Cell, measure: Measure) {
  require flows.size == drainage.next.size

  spec cells = range_list(0, flows.size)
  claim cells.sum(at => given(drainage, flows, outlet, measure, at))
    == cells.sum(at => taken(drainage, flows, outlet, measure, at))

  prove every from in cells {
    given(drainage, flows, outlet, measure, from)
      == cells.sum(to => if is_part(drainage, outlet, to) {
        sent(drainage, flows, from, to, measure)
      } else {
        0
      })
  } by {
    sum_differs_at(
      cells,
      drainage.next[from] else 0,
      to => if is_part(drainage, outlet, to) {
        sent(drainage, flows, from, to, measure)
      } else {
        0
      },
      _ => 0,
    )
  }

  sum_by_rows_or_columns(
    cells,
    cells,
    (from, to) => if is_part(drainage, outlet, to) {
      sent(drainage, flows, from, to, measure)
    } else {
      0
    },
    from => given(drainage, flows, outlet, measure, from),
    to => taken(drainage, flows, outlet, measure, to),
  )
}
