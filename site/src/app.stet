import widgets/tooltips { Tooltips }
import ./commands { press_shortcut }
import ./map/map { ValleyMap }
import ./panels/balance { Balance }
import ./panels/summary { Gauges, Headline }
import ./toolbar { HistoryButtons, StormPicker, Toolbar }

view Page() {
  <div class="app" on.keydown={press_shortcut(event)}>
    <header class="masthead">
      <h1>"Paint the Watershed"</h1>
      <StormPicker/>
      <div class="actions">
        <HistoryButtons/>
      </div>
    </header>
    <main>
      <section class="easel" aria-label="Map">
        <Toolbar/>
        <ValleyMap/>
      </section>
      <aside class="results" aria-label="Results">
        <div class="sheet"><Headline/><Gauges/></div>
        <div class="sheet panel"><Balance/></div>
      </aside>
    </main>
    <Tooltips/>
  </div>
}
