// The page's layout.
import site
import widgets/dialog
import widgets/tabs
import widgets/tooltips { Tooltips }
import ./commands { press_shortcut }
import ./double_press { drop_double_presses }
import ./handout { CoverKey, PrintedRates }
import ./map/map { ValleyMap }
import ./map/shading { Legend }
import ./masthead { Masthead }
import ./panels/balance { Balance }
import ./panels/farm_figures { FarmFigures }
import ./panels/inspector { Inspector }
import ./panels/offer_advice { OfferAdvice }
import ./panels/strip_advice { StripAdvice }
import ./panels/summary { Gauges, Headline }
import ./panels/wetland_advice { WetlandAdvice }
import ./toolbar { FarmBar, Toolbar, ViewBar }
import ./viewing { Panel }
import ./workspace

const config = site.Config { base: "./" }

// Undo doesn't outlast a reload, so nothing on the page clears a valley without a yes.
claim before workspace.start_over { dialog.confirm returned true }

view Page() {
  <div class="app" on.mount={drop_double_presses()} on.keydown={press_shortcut(event)}>
    <Masthead/>
    <main>
      <section class="easel" aria-label="Map">
        if workspace.is_unreadable {
          <p class="alert warning" role="alert">
            "What this browser had saved couldn't be read, so this is the starting map."
          </p>
        }
        <p class="lead">
          "Drag on the map to repaint the land, and watch the gauges. Try a wetland on a hilltop, and then on a stream."
        </p>
        <Toolbar/>
        <FarmBar/>
        <ValleyMap/>
        <ViewBar/>
        if viewing.layer == :land { <CoverKey/> }
        <Legend/>
      </section>
      <aside class="results" aria-label="Results">
        <div class="sheet"><Headline/><Gauges/></div>
        if viewing.farm is some(farm) { <FarmFigures farm={farm}/> }
        <div class="sheet"><Panels/></div>
      </aside>
    </main>
    <PrintedRates/>
    <Tooltips/>
    <dialog.ConfirmDialog/>
  </div>
}

view Panels() {
  <tabs.Tabs
    id="panels"
    aria-label="Details"
    items={Panel.all}
    selected={viewing.panel}
    on.select={viewing.open_panel(value)}
  >
    view label(panel) { {panel.label} }
  </tabs.Tabs>
  <tabs.Panel id="panels" class="panel">
    match viewing.panel {
      :wetlands => <WetlandAdvice/>
      :strips => <StripAdvice/>
      :offer => <OfferAdvice/>
      :trace => <Inspector/>
      :balance => <Balance/>
    }
  </tabs.Panel>
}
