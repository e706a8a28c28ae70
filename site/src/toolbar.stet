// The controls above and below the map.
import icons { Icon }
import ./commands { key_for }
import ./hand { Tool }
import ./map/shading { LayerPicker }
import ./panels/rename_farm { RenameFarm }
import ./rules/brush { Brush }
import ./rules/farms { Farm }
import ./rules/land { Cover }
import ./viewing
import ./workspace

pub view Toolbar() {
  <div class="toolbar">
    <div class="tools" role="group" aria-label="Tool">
      for cover in Cover.all {
        <ToolButton tool={:paint(cover)} data-tip={advice_on(cover)}>
          <svg class="swatch" viewBox="0 0 1 1" aria-hidden="true">
            <rect class="cover-{cover.name}" width="1" height="1"/>
          </svg>
          {cover.label}
        </ToolButton>
      }
      <ToolButton tool={:erase} data-tip="Puts back what was there at the start">
        <Icon name={icons.eraser}/>"Erase"
      </ToolButton>
      <ToolButton tool={:trace} data-tip="Outlines the land that feeds a cell">
        <Icon name={icons.waypoints}/>"Trace"
      </ToolButton>
    </div>
    <div class="segmented brushes" role="group" aria-label="Brush">
      for brush in Brush.all {
        <button
          aria-label={brush.label}
          data-tip={brush.label}
          aria-pressed={brush == hand.brush}
          on.click={hand.pick_brush(brush)}
        >
          <span class="dot dot-{brush.name}"></span>
        </button>
      }
    </div>
  </div>
}

table advice_on(cover: Cover) -> Literal {
  :forest   => "Soaks up most rain, and loses little soil"
  :field    => "Loses soil, most of all on a steep slope"
  :pavement => "Sheds nearly all of its rain"
  :wetland  => "Holds and filters any water that reaches it, even a stream"
  :strip    => "Filters runoff on its way to a stream"
}

view ToolButton(tool: Tool, children: view(), ...button) {
  <button
    aria-pressed={tool == hand.tool}
    data-tip-keys={key_for(tool)}
    disabled={not hand.can_use(tool)}
    on.click={hand.pick_tool(tool)}
    ...
  >
    children()
  </button>
}

pub view FarmBar() {
  var renaming: Farm? = none

  <div class="tools farm-bar" role="group" aria-label="Farms">
    <select aria-label="Farm" value={viewing.farm} on.change={viewing.choose_farm(value)}>
      <option value="">"Whole valley"</option>
      for farm in Farm.all {
        <option value={farm.name}>{workspace.name_of(farm)}</option>
      }
    </select>
    <ToolButton tool={:mark} data-tip="Gives cells to this farm">
      <Icon name={icons.square_plus}/>"Mark"
    </ToolButton>
    <ToolButton tool={:unmark} data-tip="Frees this farm's cells">
      <Icon name={icons.square_minus}/>"Unmark"
    </ToolButton>
    if viewing.farm is none {
      <span class="muted">"Choose a farm to mark its land."</span>
    } else {
      <button class="ghost" on.click={@renaming = viewing.farm}>"Rename"</button>
    }
  </div>
  if @renaming is some(farm) { <RenameFarm farm={farm} on.close={@renaming = none}/> }
}

pub view ViewBar() {
  <div class="toolbar">
    <LayerPicker/>
    <div class="tools">
      if viewing.traced is not none {
        <button on.click={viewing.trace_from(none)}>"Clear the outline"</button>
      }
      <button class="primary" on.click={viewing.set_raining(not viewing.is_raining)}>
        <Icon name={icons.cloud_rain}/>
        if viewing.is_raining { "Stop the storm" } else { "Play the storm" }
      </button>
    </div>
  </div>
}
