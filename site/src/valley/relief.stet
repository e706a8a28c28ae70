// Makes up the shape of a valley. It sketches a river and its brooks, and raises hills between
// them. The sketch only shapes the ground, and the real streams are then found from that.
import math { tau }
import random { Rng }
import extra/perlin { Noise }
import ../rules/flood { Terrain }
import ../rules/grid { Grid }
import ../rules/point { Point }

const brook_count = 5

// A point on the floor of a valley.
data Bed { at: Point, meters: F64 }

pub fn make_terrain(grid: Grid, seed: Int) -> Terrain {
  var rng = random.new(seed)
  river = sketch_river(grid, edit rng)
  first_side = rng.below(2)
  brooks = List.filled_by(brook_count, index => {
    junction = river[river.size * (2 * index + 1) / (2 * brook_count + 1) + rng.below(3)]
    sketch_brook(junction, if index % 2 == first_side { 1.0 } else { -1.0 }, edit rng)
  })

  beds = river + brooks.flat_map(brook => brook)
  hollows = rng.sample(brooks, 2).map(brook => brook[brook.size * 3 / 5].at)
  bumps = Noise { grid_spacing: 13.0, seed: rng.next(), octaves: 2 }
  heights = grid.cells().map(cell => {
    meters = ground_at(Point.center_of(grid, cell), beds, hollows, bumps)
    (meters * 1000.0).round().to_int() else panic("the ground has a finite height")
  })

  Terrain { grid, heights }
}

// The river's bed, from its mouth on the east edge up to its source in the west.
fn sketch_river(grid: Grid, edit rng: Rng) -> List<Bed> {
  (bend, wiggle) = (rng.float() * tau, rng.float() * tau)
  List.filled_by(grid.columns * 9 / 10, step => {
    along = F64(step)
    sway = 3.2 * (along / 8.0 + bend).sin() + 1.1 * (along / 2.7 + wiggle).sin()
    at = Point { x: F64(grid.columns) - along, y: F64(grid.rows) / 2.0 + sway }
    Bed { at, meters: 40.0 + 0.24 * along }
  })
}

// A brook's bed, from the river up into the hills. `side` is 1 for the south and -1 for the north.
fn sketch_brook(junction: Bed, side: F64, edit rng: Rng) -> List<Bed> {
  (lean, wiggle) = (0.15 + 0.45 * rng.float(), rng.float() * tau)
  List.filled_by(rng.between(13, 16), step => {
    along = F64(step)
    sway = 1.3 * ((along / 2.6 + wiggle).sin() - wiggle.sin())
    at = Point { x: junction.at.x - lean * along + sway, y: junction.at.y + side * along }
    Bed { at, meters: junction.meters + 0.36 * along }
  })
}

// The height of the ground, in meters.
fn ground_at(point: Point, beds: [Bed], hollows: [Point], bumps: Noise) -> F64 {
  var meters = 1e9, nearest = 1e9
  for bed in beds {
    distance = point.distance_to(bed.at)
    meters = min(meters, bed.meters + distance * (0.85 + 0.04 * distance))
    nearest = min(nearest, distance)
  }

  for hollow in hollows {
    spread = point.distance_to(hollow) / 3.5
    meters -= 5.2 * (-spread * spread).exp()
  }

  // A ridge on either side of the mouth keeps streams from running along the edge of the map.
  ridge = 1.6 * ((point.x - beds[0].at.x) / 3.0).exp()

  // That and the bumps fade out near a bed, where they would dam it.
  meters + 0.33 * min(nearest, 8.0) * (ridge + bumps.sample(point.x, point.y))
}
