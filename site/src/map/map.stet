// The map, as a stack of layers.
import ../valley/valley { map_grid }
import ../workspace
import ./contours { contours }
import ./ground { Hills, Land, Sheet }
import ./water { Water }

pub view ValleyMap() {
  live contour_lines = contours(map_grid, workspace.valley.basin.drainage.levels)

  <div class="map">
    <Land/>
    <Hills/>
    <Sheet>
      <path class="contours" d={@contour_lines}/>
    </Sheet>
    <Sheet><Water/></Sheet>
  </div>
}
