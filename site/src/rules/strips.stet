// Ranks the places for a new grass strip, by trying one on every stretch of stream.
import ./basin { Basin }
import ./grid { Cell }
import ./land { Cover }
import ./question { Question }
import ./routing { Baseline, keeps_back }

// Streams are tried in stretches of up to this many cells.
const stretch_size = 5

// `kept` is how much less would leave the map, if these cells became a strip. The cells are in the
// order that the stream comes to them.
pub data Proposal { cells: List<Cell>, kept: Int }

// Returns the best stretch for a strip, then the best that's clear of that one, and so on while any
// would help. Only fields that `is_own` marks are given up, and any other cell is a gap.
pub fn rank_strips(
  basin: Basin,
  covers: [Cover],
  is_own: [Bool],
  question: Question,
) -> List<Proposal> {
  require is_own.size == covers.size
  claim is_ranked(result)

  // No neighbor's land is given up, and nothing but a field.
  claim every proposal in result {
    every cell in proposal.cells {
      cell < covers.size and is_own[cell] and covers[cell] == :field
    }
  }

  // Each is all the farm's fields of one stretch, and its figure is what the storm gives.
  claim every proposal in result { is_sound(basin, covers, is_own, question, proposal) }

  // Wherever a stretch begins, it's left out only if it wouldn't help, or if it overlaps one that
  // does at least as much. So none beats the first.
  claim every stretch: List<Cell> {
    if is_stretch(basin, stretch) {
      is_matched(basin, covers, question, fields_of(stretch, covers, is_own), result)
    }
  }

  baseline = Baseline(basin, covers, question)
  candidates = stretches(basin)
  var tried = List<Proposal>()
  for at, stretch in candidates {
    invariant tried.size == at
    invariant every done, proposal in tried {
      proposal.cells == fields_of(candidates[done], covers, is_own)
        and keeps_back(basin, covers, question, proposal.cells, :strip, proposal.kept)
    }

    cells = stretch.filter(cell => covers.get(cell) == Cover.field and is_own.get(cell) == true)
    proof runs_downstream(basin, stretch)
    kept = baseline.kept_by_repainting(stretch[0], cells, :strip)
    tried.push(Proposal { cells, kept })
  }

  best_apart(tried)
}

// Takes those that help, the best first, and passes over any that overlaps one that's been taken.
// Of two that do as much, the smaller is better.
fn best_apart(proposals: [Proposal]) -> List<Proposal> {
  claim is_ranked(result)
  claim every proposal in result { proposals.has(proposal) and proposal.kept > 0 }
  claim every proposal in proposals {
    proposal.cells.is_empty()
      or proposal.kept <= 0
      or is_beaten(proposal.cells, proposal.kept, result)
  }

  var taken = List<Proposal>()
  sorted = proposals.filter(it => it.kept > 0).sorted_by(it => (-it.kept, it.cells.size))
  for at, proposal in sorted {
    invariant every better in taken {
      every worse in sorted[at..] { better.kept >= worse.kept }
    }

    invariant every done in sorted[..at] {
      done.cells.is_empty() or is_beaten(done.cells, done.kept, taken)
    }

    if not taken.any(other => overlap(other.cells, proposal.cells)) { taken.push(proposal) }
  }

  taken
}

fn overlap(a: [Cell], b: [Cell]) -> Bool { a.any(cell => b.has(cell)) }

fn stretches(basin: Basin) -> List<List<Cell>> {
  claim every stretch in result { is_stretch(basin, stretch) }
  claim every stretch: List<Cell> {
    if is_stretch(basin, stretch) { result.has(stretch) }
  }

  var found = List<List<Cell>>()
  for top in 0..basin.sites.size {
    invariant every stretch: List<Cell> {
      if is_stretch(basin, stretch) and stretch[0] < top { found.has(stretch) }
    }

    found.append(stretches_from(basin, top))
  }

  found
}

fn stretches_from(basin: Basin, top: Cell) -> List<List<Cell>> {
  require top < basin.sites.size
  claim every stretch in result { is_stretch(basin, stretch) }
  claim every stretch: List<Cell> {
    if is_stretch(basin, stretch) and stretch[0] == top { result.has(stretch) }
  }

  var found = List<List<Cell>>(), stretch = List<Cell>(), next: Cell? = top
  while next is some(cell)
      and basin.sites[cell].place == :streamside
      and stretch.size < stretch_size {
    stretch.push(cell)
    found.push(stretch)
    next = basin.drainage.next[cell]
  }

  found
}

// Up to five cells that a stream runs through, one after another.
spec fn is_stretch(basin: Basin, cells: [Cell]) -> Bool {
  1 <= cells.size <= 5
    and (every cell in cells {
      cell < basin.sites.size and basin.sites[cell].place == :streamside
    })
    and every at in 1..cells.size { basin.drainage.next[cells[at - 1]] == cells[at] }
}

proof fn runs_downstream(basin: Basin, stretch: [Cell]) {
  require is_stretch(basin, stretch)
  claim every cell in stretch { basin.drainage.reaches(stretch[0], cell) }

  if stretch.size > 1 { runs_downstream(basin, stretch[1..]) }
}

// The best comes first, and no field is offered twice.
spec fn is_ranked(proposals: [Proposal]) -> Bool {
  every later in 0..proposals.size {
    every earlier in 0..later {
      proposals[earlier].kept >= proposals[later].kept
        and every cell in proposals[earlier].cells { not proposals[later].cells.has(cell) }
    }
  }
}

spec fn is_sound(
  basin: Basin,
  covers: [Cover],
  is_own: [Bool],
  question: Question,
  proposal: Proposal,
) -> Bool {
  proposal.kept > 0
    and keeps_back(basin, covers, question, proposal.cells, :strip, proposal.kept)
    and any stretch: List<Cell> {
      is_stretch(basin, stretch) and proposal.cells == fields_of(stretch, covers, is_own)
    }
}

spec fn is_matched(
  basin: Basin,
  covers: [Cover],
  question: Question,
  cells: [Cell],
  proposals: [Proposal],
) -> Bool {
  cells.is_empty() or any kept: Int {
    keeps_back(basin, covers, question, cells, :strip, kept)
      and (kept <= 0 or is_beaten(cells, kept, proposals))
  }
}

spec fn is_beaten(cells: [Cell], kept: Int, proposals: [Proposal]) -> Bool {
  any proposal in proposals {
    proposal.kept >= kept and proposal.cells.any(cell => cells.has(cell))
  }
}

spec fn fields_of(stretch: [Cell], covers: [Cover], is_own: [Bool]) -> [Cell] {
  stretch.filter(cell => covers.get(cell) == Cover.field and is_own.get(cell) == true)
}
