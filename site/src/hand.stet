// The tool that's held, and what the pointer and the keys do with it on the map.
import browser
import ./draft
import ./rules/brush { Brush }
import ./rules/grid { Cell }
import ./rules/land { Cover }
import ./rules/point { Point }
import ./rules/tracing { land_feeding }
import ./valley/valley { map_grid }
import ./viewing
import ./workspace

// Its bit in a pointer's `buttons`. A finger or a pen that's down has it too.
const main_button = 1

pub type Tool = paint(Cover) | erase | trace | mark | unmark

pub var tool = Tool.paint(:wetland)
pub var brush = Brush.medium

// The cell that's under the pointer, or that the arrow keys have moved to.
pub var cursor: Cell? = none

// The pointer that began the latest stroke. Any other is ignored until that's over.
var painter = 0

// Where that stroke has got to, which may be off the map.
var tip = Point { x: 0.0, y: 0.0 }

pub fn can_use(wanted: Tool) -> Bool { viewing.farm is not none or wanted is not :mark | :unmark }

pub fn pick_tool(picked: Tool) {
  if can_use(picked) { @tool = picked }
}

pub fn pick_brush(picked: Brush) { @brush = picked }

// The cells that the tool would paint, mark or outline, if it were used here.
pub fn reach_at(cell: Cell) -> List<Bool> {
  if @tool == :trace {
    land_feeding(workspace.valley.basin.drainage, cell).is_inside
  } else {
    center = Point.center_of(map_grid, cell)
    @brush.sweep(map_grid, center, center)
  }
}

pub fn press(event: PointerEvent) {
  if event.button != 0 or is_bystander(event) { return }
  cell = point_under(event).cell(map_grid) else return
  @painter = event.id
  @cursor = cell
  begin_stroke(cell)
}

pub fn move(event: PointerEvent) {
  if is_bystander(event) { return }
  point = point_under(event)
  @cursor = point.cell(map_grid)
  if draft.has_stroke and point != @tip { use_tool(point) }
}

// The page may never hear that the button was let go, so any sign of that ends a stroke, anywhere
// in the window. The pointer's listeners capture, so the stroke is over before the map hears the
// event.
pub fn watch_for_release() {
  window.on_pointerup(event => release(event), capture: true)
  window.on_pointerdown(event => release(event), capture: true)
  window.on_pointermove(
    event => if event.buttons & main_button == 0 { release(event) },
    capture: true,
  )
  window.on_blur(_ => draft.keep())
  document.on_visibilitychange(_ => draft.keep())
}

fn release(event: browser.PointerEvent) {
  if event.pointer_id == @painter { draft.keep() }
}

pub fn interrupt(event: PointerEvent) {
  if not is_bystander(event) { draft.cancel() }
}

pub fn leave(event: PointerEvent) {
  if not is_bystander(event) { @cursor = none }
}

pub fn press_key(event: KeyEvent) {
  if draft.has_stroke or event.alt or event.ctrl or event.meta { return }
  stride = if event.shift { 5 } else { 1 }
  match event.key {
    "ArrowLeft" => step(-stride, 0)
    "ArrowRight" => step(stride, 0)
    "ArrowUp" => step(0, -stride)
    "ArrowDown" => step(0, stride)
    "Enter" | " " => if @cursor is some(cell) {
      begin_stroke(cell)
      draft.keep()
    }
    else => return
  }

  event.prevent_default()
}

// The cursor starts from the middle of the map, and stops at its edges.
fn step(across: Int, down: Int) {
  from = @cursor else (map_grid.rows / 2 * map_grid.columns + map_grid.columns / 2)
  column = (map_grid.column_of(from) + across).clamp(0, map_grid.columns - 1)
  row = (map_grid.row_of(from) + down).clamp(0, map_grid.rows - 1)
  @cursor = map_grid.cell_at(column, row)
}

fn begin_stroke(cell: Cell) {
  center = Point.center_of(map_grid, cell)
  @tip = center
  use_tool(center)
}

fn use_tool(to: Point) {
  swept = @brush.sweep(map_grid, replace(edit @tip, to), to)
  match @tool {
    :paint(cover) => draft.paint(swept, List.filled(swept.size, cover))
    :erase => draft.paint(swept, workspace.valley.start)
    :trace => if to.cell(map_grid) is some(cell) { viewing.inspect(cell) }
    :mark => if viewing.farm is some(farm) { draft.mark(swept, farm) }
    :unmark => if viewing.farm is some(farm) { draft.unmark(swept, farm) }
  }
}

fn is_bystander(event: PointerEvent) -> Bool { draft.has_stroke and event.id != @painter }

fn point_under(event: PointerEvent) -> Point {
  scale = F64(map_grid.columns) / event.width
  Point { x: event.x * scale, y: event.y * scale }.centered()
}
