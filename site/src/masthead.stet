// The bar at the top of the page.
import icons { Icon }
import ./handout { RatesNote }
import ./history
import ./panels/help { Help }
import ./panels/rates_editor { RatesEditor }
import ./plan { ValleyName }
import ./rules/land { Storm }
import ./start_over { StartOver }
import ./workspace

pub view Masthead() {
  var is_editing_rates = false
  var is_reading_help = false

  <header class="masthead">
    <h1>"Paint the Watershed"</h1>
    <ValleyPicker/>
    <StormPicker/>
    <RatesNote/>
    <div class="actions">
      <HistoryButtons/>
      <StartOver/>
      <button class="ghost" on.click={@is_editing_rates = true}>
        <Icon name={icons.sliders_horizontal}/>"Rates"
      </button>
      <button
        class="ghost icon"
        aria-label="Help"
        data-tip="Help"
        on.click={@is_reading_help = true}
      >
        <Icon name={icons.info}/>
      </button>
    </div>
  </header>
  if @is_editing_rates { <RatesEditor on.close={@is_editing_rates = false}/> }
  if @is_reading_help { <Help on.close={@is_reading_help = false}/> }
}

view ValleyPicker() {
  <select
    aria-label="Valley"
    value={workspace.valley_name}
    on.change={workspace.open_valley(value)}
  >
    for valley in ValleyName.all { <option value={valley.name}>{valley.label}</option> }
  </select>
}

view StormPicker() {
  <div class="segmented storms" role="group" aria-label="Storm">
    for storm in Storm.all {
      <button aria-pressed={storm == workspace.storm} on.click={workspace.choose_storm(storm)}>
        "{storm.label} " <small>"{storm.depth} mm"</small>
      </button>
    }
  </div>
}

view HistoryButtons() {
  <button
    class="ghost icon"
    aria-label="Undo"
    data-tip="Undo"
    disabled={not history.can_undo}
    on.click={history.undo()}
  >
    <Icon name={icons.undo_2}/>
  </button>
  <button
    class="ghost icon"
    aria-label="Redo"
    data-tip="Redo"
    disabled={not history.can_redo}
    on.click={history.redo()}
  >
    <Icon name={icons.redo_2}/>
  </button>
}
