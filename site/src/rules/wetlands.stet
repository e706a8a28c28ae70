// Tries a wetland of one cell in every place on the map.
import ./basin { Basin }
import ./farms { is_own_field, own_fields }
import ./grid { Cell }
import ./land { Cover }
import ./question { Question }
import ./routing { Baseline, keeps_back }

// For each cell, how much less would leave the map if it alone became wetland.
pub fn wetland_gains(basin: Basin, covers: [Cover], question: Question) -> List<Int> {
  claim result.size == covers.size
  claim every cell, gain in result { keeps_back(basin, covers, question, [cell], :wetland, gain) }

  baseline = Baseline(basin, covers, question)
  List.filled_by(covers.size, cell => baseline.kept_by_repainting(cell, [cell], :wetland))
}

pub table Standing | mark: Str {
  best             | "★"
  typical          | "="
  worst            | "×"
}

pub data Spot { key standing: Standing, cell: Cell, kept: Int }

// Of the fields that `is_own` marks, those where a wetland would do the most, the median and the
// least. If it would help in none of them, there are none.
pub fn contrasting_spots(
  basin: Basin,
  covers: [Cover],
  is_own: [Bool],
  gains: [Int],
) -> List<Spot> {
  require covers.size == basin.sites.size
    and is_own.size == covers.size
    and gains.size == covers.size
  claim result.is_empty() == every cell in 0..basin.sites.size {
    if is_own_field(basin, covers, is_own, cell) { gains[cell] <= 0 }
  }

  claim result.is_empty() or result.map(spot => spot.standing) == [:best, :typical, :worst]
  claim every spot in result {
    is_own_field(basin, covers, is_own, spot.cell) and spot.kept == gains[spot.cell]
  }

  claim if result is [best, _, worst] {
    every cell in 0..basin.sites.size {
      if is_own_field(basin, covers, is_own, cell) { worst.kept <= gains[cell] <= best.kept }
    }
  }

  claim if result is [_, typical, _] {
    is_median(own_fields(basin, covers, is_own), gains, typical.kept)
  }

  fields = own_fields(basin, covers, is_own)
  if not fields.any(cell => gains[cell] > 0) { return [] }
  ranked = fields.sorted_by(cell => -gains[cell])
  proof middle_is_median(own_fields(basin, covers, is_own), ranked, gains)
  prove every cell in 0..basin.sites.size {
    if is_own_field(basin, covers, is_own, cell) { ranked.has(cell) }
  }

  Standing.all.map(standing => {
    cell = match standing {
      :best => ranked[0]
      :typical => ranked[ranked.size / 2]
      :worst => ranked[ranked.size - 1]
    }

    Spot { standing, cell, kept: gains[cell] }
  })
}

// At most half of the cells gain more than this, and at most half gain less.
spec fn is_median(cells: [Cell], gains: [Int], gain: Int) -> Bool {
  opaque

  2 * cells.count(cell => gains[cell] > gain) <= cells.size
    and 2 * cells.count(cell => gains[cell] < gain) <= cells.size
}

proof fn middle_is_median(cells: [Cell], ranked: [Cell], gains: [Int]) {
  require is_permutation(cells, ranked)
  require ranked.size >= 1 and every cell in ranked { cell < gains.size }
  require every later in 0..ranked.size {
    every earlier in 0..later { gains[ranked[earlier]] >= gains[ranked[later]] }
  }

  spec half = ranked.size / 2
  spec middle = gains[ranked[half]]
  claim is_median(cells, gains, middle)

  // Those that gain more all come before the middle, and those that gain less all come after it.
  prove ranked[half..].count(cell => gains[cell] > middle) == 0
  proof count_join(ranked[..half], ranked[half..], cell => gains[cell] > middle)
  prove ranked[..half + 1].count(cell => gains[cell] < middle) == 0
  proof count_join(ranked[..half + 1], ranked[half + 1..], cell => gains[cell] < middle)
}
