// Chooses where a valley's streams are measured.
import ../rules/basin { Basin }
import ../rules/grid { Cell }

pub data Gauge { key letter: Text, name: Text, cell: Cell }

// One is on the upper river, two are on the largest brooks below that, and one is at the mouth.
pub fn place_gauges(basin: Basin) -> List<Gauge> {
  drainage = basin.drainage
  sizes = drainage.catchment_sizes()
  mouth = drainage.grid.cells().max_by(cell => sizes[cell]) else panic("a grid has a cell")
  river = main_stream(basin, sizes, mouth).filter(cell => sizes[cell] >= sizes[mouth] / 4)
  course = drainage.path_from(river[river.size - 1])
  branches =
    course[1..].flat_map(cell => drainage.feeders(cell)).filter(cell => not course.has(cell))
  brooks = branches.sorted_by(cell => -sizes[cell])

  // A brook's gauge stands a little way up it, so that it isn't taken for one on the river.
  on_brooks = brooks[..2].map(end => main_stream(basin, sizes, end).get(2) else end)
  [
    Gauge { letter: "A", name: "Upper river", cell: course[0] },
    Gauge { letter: "B", name: "Alder Brook", cell: on_brooks[0] },
    Gauge { letter: "C", name: "Mill Brook", cell: on_brooks[1] },
    Gauge { letter: "D", name: "River mouth", cell: mouth },
  ]
}

// Walks upstream from a cell, and takes the larger branch at each fork. Ponds are left out.
fn main_stream(basin: Basin, sizes: [Int], from: Cell) -> List<Cell> {
  var path: List<Cell> = [from], cell = from
  while basin.drainage.feeders(cell).max_by(feeder => sizes[feeder]) is some(above) {
    path.push(above)
    cell = above
  }

  path.filter(step => basin.sites[step].place == :streamside)
}
