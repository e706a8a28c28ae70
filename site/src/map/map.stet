// The map, as a stack of layers. The top one hears the pointer and the keys.
import ../hand
import ../valley/valley { map_grid }
import ../viewing
import ../workspace
import ./contours { contours }
import ./ground { Hills, Land, Sheet }
import ./marks { Boundaries, OfferPlots, Pins, StripPlots, TraceMarks }
import ./outline { outline }
import ./rain { Rain }
import ./shading { Shades }
import ./water { Water }

pub view ValleyMap() {
  live contour_lines = contours(map_grid, workspace.valley.basin.drainage.levels)

  <div class="map" class.shaded={viewing.layer != :land}>
    <Land/>
    <Hills/>
    <Sheet><Shades/></Sheet>
    <Sheet><path class="contours" d={@contour_lines}/></Sheet>
    <Sheet class="waterways"><Water/></Sheet>
    if viewing.is_raining {
      <Rain key="{workspace.valley_name.name} {workspace.storm.name}"/>
    }
    <Sheet>
      <TraceMarks/>
      <Boundaries/>
      if viewing.panel == :strips { <StripPlots/> }
      <Pins/>
      <OfferPlots/>
    </Sheet>
    <Surface/>
  </div>
}

view Surface() {
  <svg
    class="surface"
    viewBox="0 0 {map_grid.columns} {map_grid.rows}"
    role="application"
    aria-label="The valley. The arrow keys move over it, and Enter uses the tool."
    tabindex="0"
    on.mount={hand.watch_for_release()}
    on.pointerdown={hand.press(event)}
    on.pointermove={hand.move(event)}
    on.pointercancel={hand.interrupt(event)}
    on.pointerleave={hand.leave(event)}
    on.keydown={hand.press_key(event)}
  >
    if hand.cursor is some(cell) and hand.can_use(hand.tool) {
      <path class="cursor" d={outline(map_grid, hand.reach_at(cell))}/>
    }
  </svg>
}
