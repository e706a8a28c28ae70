import ../rules/land { Rates }
import ../rules/routing { route }
import ../rules/samples { ramp }

test "a wetland that holds everything stops every drop from above it" {
  covers: List<Cover> = [:field, :field, :field, :field, :wetland]
  flows = route(ramp(), covers, Rates {}, :thunderstorm).flows
  var downpour = Downpour(ramp(), covers, flows), held = List<Cell>()
  fallen = downpour.drops.size
  while not downpour.is_over() {
    downpour.advance(0.05, ramp(), covers, flows)
    held.append(downpour.ripples.filter(it => it.seconds == 0.0).map(it => it.cell))
  }

  expect fallen > 0 and held == List.filled(fallen, 4)
}
