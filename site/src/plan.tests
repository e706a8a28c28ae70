import ./rules/land { CoverRates }
import ./rules/routing { route }
import ./valley/valley { Valley }

// These figures were recorded, and not worked out. If they change, what people have saved will be
// drawn over different ground, so give the new valley a new name.
test "the named valleys stay as they are" {
  valleys = ValleyName.all.map(name => Valley.numbered(name.number))
  expect valleys.map(
    it => (it.basin.drainage.heights.sum(), it.start.count(cover => cover == :field))
  ) == [(132308512, 1691), (132692395, 1855), (133049553, 1806), (131347822, 1794)]
}

// The largest number that a storm works out is a load's soil times some of its water. No load is
// larger than here, where every drop runs off at its muddiest and nothing is held.
test "the harshest storm leaves room to spare in every valley's sums" {
  valley = Valley.numbered(each(ValleyName.all).number)
  field = CoverRates { soaks: 0, sheds: 100, erodes: 50_000, holds: 0, traps: 0 }
  rates = Rates { field, pond_room: 0, pond_traps: 0 }
  leaving = route(valley.basin, List.filled(2400, Cover.field), rates, :cloudburst).totals.leaving
  expect leaving.water == 96_000_000 and leaving.soil.checked_mul(2 * leaving.water) is not none
}
