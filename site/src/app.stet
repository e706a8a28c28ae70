import icons { Icon }
import widgets/tabs
import widgets/tooltips { Tooltips }
import ./workspace
import ./viewing { Panel }
import ./commands { press_shortcut }
import ./map/map { ValleyMap }
import ./map/shading { LayerPicker, Legend }
import ./panels/balance { Balance }
import ./panels/inspector { Inspector }
import ./panels/rates_editor { RatesEditor }
import ./panels/strip_advice { StripAdvice }
import ./panels/summary { Gauges, Headline }
import ./panels/wetland_advice { WetlandAdvice }
import ./toolbar { HistoryButtons, StormPicker, Toolbar, ValleyPicker, ViewBar }

view Page() {
  var is_editing_rates = false

  <div class="app" on.keydown={press_shortcut(event)}>
    <header class="masthead">
      <h1>"Paint the Watershed"</h1>
      <ValleyPicker/>
      <StormPicker/>
      <div class="actions">
        <HistoryButtons/>
        <button class="ghost" on.click={@is_editing_rates = true}>
          <Icon name={icons.sliders_horizontal}/>"Rates"
        </button>
      </div>
    </header>
    <main>
      <section class="easel" aria-label="Map">
        if workspace.is_unreadable {
          <p class="alert warning" role="alert">
            "What this browser had saved couldn't be read, so this is the starting map."
          </p>
        }
        <Toolbar/>
        <ValleyMap/>
        <ViewBar/>
        <Legend/>
      </section>
      <aside class="results" aria-label="Results">
        <div class="sheet"><Headline/><Gauges/></div>
        <div class="sheet"><Panels/></div>
      </aside>
    </main>
    if @is_editing_rates { <RatesEditor on.close={@is_editing_rates = false}/> }
    <Tooltips/>
  </div>
}

view Panels() {
  <tabs.Tabs
    id="panels"
    aria-label="Details"
    items={Panel.all}
    selected={viewing.panel}
    on.select={viewing.open_panel(value)}
  >
    view label(panel) { {panel.label} }
  </tabs.Tabs>
  <tabs.Panel id="panels" class="panel">
    match viewing.panel {
      :wetlands => <WetlandAdvice/>
      :strips => <StripAdvice/>
      :trace => <Inspector/>
      :balance => <Balance/>
    }
  </tabs.Panel>
}
