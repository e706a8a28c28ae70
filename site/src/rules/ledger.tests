import ./basin { Basin }
import ./land { Rates, Storm }
import ./routing { route }
import ./samples { loads_across, ponds_of, random_covers, rough_ground }

test "a pond has one ledger, and a cell of land has its own" (
  seed: Int,
  rates: Rates,
  storm: Storm,
) {
  drainage = rough_ground(seed)
  flows = route(Basin.of(drainage, 4), random_covers(seed, drainage.next.size), rates, storm).flows
  ponds = ponds_of(drainage)
  for cell in drainage.grid.cells() {
    place: List<Cell> = ponds.first_where(pond => pond.has(cell)) else [cell]
    Ledger { arriving, shed, held, out } = Ledger.at(drainage, flows, cell)
    expect [arriving, shed, held, out] == loads_across(drainage, flows, place)
    expect arriving.plus(shed) == held.plus(out)
  }
}
