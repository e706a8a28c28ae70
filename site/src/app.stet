// The page's layout.
import icons { Icon }
import site
import widgets/dialog
import widgets/tabs
import widgets/tooltips { Tooltips }
import ./commands { press_shortcut }
import ./double_press { drop_double_presses }
import ./handout { CoverKey, PrintedRates, RatesNote }
import ./map/map { ValleyMap }
import ./map/shading { Legend }
import ./panels/balance { Balance }
import ./panels/farm_figures { FarmFigures }
import ./panels/help { Help }
import ./panels/inspector { Inspector }
import ./panels/offer_advice { OfferAdvice }
import ./panels/rates_editor { RatesEditor }
import ./panels/strip_advice { StripAdvice }
import ./panels/summary { Gauges, Headline }
import ./panels/wetland_advice { WetlandAdvice }
import ./toolbar { FarmBar, HistoryButtons, StormPicker, Toolbar, ValleyPicker, ViewBar }
import ./viewing { Panel }
import ./workspace

const config = site.Config { base: "./" }

// Undo doesn't outlast a reload, so nothing on the page clears a valley without a yes.
claim before workspace.start_over { dialog.confirm returned true }

view Page() {
  <div class="app" on.mount={drop_double_presses()} on.keydown={press_shortcut(event)}>
    <Masthead/>
    <main>
      <section class="easel" aria-label="Map">
        if workspace.is_unreadable {
          <p class="alert warning" role="alert">
            "What this browser had saved couldn't be read, so this is the starting map."
          </p>
        }
        <p class="lead">
          "Drag on the map to repaint the land, and watch the gauges. Try a wetland on a hilltop, and then on a stream."
        </p>
        <Toolbar/>
        <FarmBar/>
        <ValleyMap/>
        <ViewBar/>
        if viewing.layer == :land { <CoverKey/> }
        <Legend/>
      </section>
      <aside class="results" aria-label="Results">
        <div class="sheet"><Headline/><Gauges/></div>
        if viewing.farm is some(farm) { <FarmFigures farm={farm}/> }
        <div class="sheet"><Panels/></div>
      </aside>
    </main>
    <PrintedRates/>
    <Tooltips/>
    <dialog.ConfirmDialog/>
  </div>
}

view Masthead() {
  var is_editing_rates = false
  var is_reading_help = false

  <header class="masthead">
    <h1>"Paint the Watershed"</h1>
    <ValleyPicker/>
    <StormPicker/>
    <RatesNote/>
    <div class="actions">
      <HistoryButtons/>
      <button class="ghost" on.click={@is_editing_rates = true}>
        <Icon name={icons.sliders_horizontal}/>"Rates"
      </button>
      <button
        class="ghost icon"
        aria-label="Help"
        data-tip="Help"
        on.click={@is_reading_help = true}
      >
        <Icon name={icons.info}/>
      </button>
    </div>
  </header>
  if @is_editing_rates { <RatesEditor on.close={@is_editing_rates = false}/> }
  if @is_reading_help { <Help on.close={@is_reading_help = false}/> }
}

view Panels() {
  <tabs.Tabs
    id="panels"
    aria-label="Details"
    items={Panel.all}
    selected={viewing.panel}
    on.select={viewing.open_panel(value)}
  >
    view label(panel) { {panel.label} }
  </tabs.Tabs>
  <tabs.Panel id="panels" class="panel">
    match viewing.panel {
      :wetlands => <WetlandAdvice/>
      :strips => <StripAdvice/>
      :offer => <OfferAdvice/>
      :trace => <Inspector/>
      :balance => <Balance/>
    }
  </tabs.Panel>
}
