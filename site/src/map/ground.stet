// The layers of the map that show the land: its covers, and the light on its hills.
import browser
import ../draft
import ../rules/drainage { Drainage }
import ../rules/grid { Cell }
import ../rules/land { Cover }
import ../valley/valley { map_grid }
import ../workspace
import ./outline { outline }

const crop_count = 3

// One of the map's layers, in which a cell is one unit across.
pub view Sheet(children: view(), ...svg) {
  <svg viewBox="0 0 {map_grid.columns} {map_grid.rows}" aria-hidden="true" ...>children()</svg>
}

// The fields lie under everything, and show wherever there's no other cover.
pub view Land() {
  <Sheet class="land">
    <Textures/>
    <rect class="bare" width="100%" height="100%"/>
    for crop in 0..crop_count {
      <path
        class="crop-{crop}"
        d={outline(map_grid, workspace.valley.parcels.map(it => it % crop_count == crop))}
      />
    }
    for cover in Cover.all.filter(it => it != :field) { <Patches cover={cover}/> }
  </Sheet>
}

view Patches(cover: Cover) {
  live is_covered = draft.covers.map(it => it == cover)

  <path class="cover-{cover.name}" d={outline(map_grid, @is_covered)}/>
}

view Textures() {
  <defs>
    for crop in 0..crop_count {
      <pattern
        id="crop-{crop}"
        width="0.4"
        height="0.4"
        patternUnits="userSpaceOnUse"
        patternTransform="rotate({20 + 55 * crop})"
      >
        <rect width="0.4" height="0.4"/>
        <path d="M0 0.2H0.4"/>
      </pattern>
    }
    <pattern id="forest" width="2" height="2" patternUnits="userSpaceOnUse">
      <rect width="2" height="2"/>
      <circle cx="0.45" cy="0.5" r="0.4"/>
      <circle cx="1.4" cy="0.35" r="0.3"/>
      <circle cx="1.55" cy="1.2" r="0.42"/>
      <circle cx="0.75" cy="1.55" r="0.36"/>
      <circle cx="0.2" cy="1.2" r="0.18"/>
    </pattern>
    <pattern id="pavement" width="1" height="1" patternUnits="userSpaceOnUse">
      <rect width="1" height="1"/>
      <path d="M0.5 0.25V0.75"/>
    </pattern>
    <pattern id="wetland" width="1" height="1" patternUnits="userSpaceOnUse">
      <rect width="1" height="1"/>
      <path d="M0.22 0.68H0.78M0.5 0.68V0.28M0.4 0.68L0.29 0.4M0.6 0.68L0.71 0.4"/>
    </pattern>
    <pattern id="strip" width="0.5" height="0.5" patternUnits="userSpaceOnUse">
      <rect width="0.5" height="0.5"/>
      <path d="M0.15 0.15L0.25 0.36L0.35 0.15"/>
    </pattern>
  </defs>
}

// The canvas has one pixel for each cell, which the browser smooths as it stretches them.
pub view Hills() {
  task light_hills {
    restart on workspace.valley.basin.drainage.levels

    await next_draw()
    canvas = document.element("canvas#hills")
    pen = canvas.get_context("2d") else return
    pen.clear_rect(0, 0, map_grid.columns, map_grid.rows)
    for cell in map_grid.cells() {
      pen.fill_style = light_on(workspace.valley.basin.drainage, cell)
      pen.fill_rect(map_grid.column_of(cell), map_grid.row_of(cell), 1, 1)
    }
  }

  <canvas id="hills" width={map_grid.columns} height={map_grid.rows} aria-hidden="true"></canvas>
}

// The light comes from the northwest, as it does on most maps.
fn light_on(drainage: Drainage, cell: Cell) -> Text {
  (column, row) = (map_grid.column_of(cell), map_grid.row_of(cell))
  northwest = map_grid.cell_at(column - 1, row - 1) else cell
  southeast = map_grid.cell_at(column + 1, row + 1) else cell
  light = (F64(drainage.levels[southeast] - drainage.levels[northwest]) / 5000.0).clamp(-1.0, 1.0)
  if light > 0.0 { "rgb(255 252 235 / {0.34 * light})" } else { "rgb(48 42 66 / {-0.36 * light})" }
}
