// A made-up valley. The same number always gives the same one, which a saved plan relies on.
import ../rules/basin { Basin }
import ../rules/drainage { Drainage }
import ../rules/grid { Grid }
import ../rules/land { Cover }
import ./gauges { Gauge, place_gauges }
import ./relief { make_terrain }
import ./settlement { make_covers, make_parcels }

pub const map_grid = Grid { columns: 60, rows: 40 }

// A stream begins where this many cells drain, which is 1.6 hectares.
const stream_size = 40

pub data Valley { basin: Basin, parcels: List<Int>, start: List<Cover>, gauges: List<Gauge> }

pub fn Valley.numbered(number: Int) -> Valley {
  basin = Basin.of(Drainage.of(make_terrain(map_grid, number)), stream_size)
  parcels = make_parcels(basin, number)
  start = make_covers(basin, parcels, number)
  Valley { gauges: place_gauges(basin), basin, parcels, start }
}
