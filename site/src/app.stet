import ./map/map { ValleyMap }
import ./rules/land { Storm }
import ./workspace

view Page() {
  <div class="app">
    <header class="masthead">
      <h1>"Paint the Watershed"</h1>
      <StormPicker/>
    </header>
    <main>
      <section class="easel" aria-label="Map">
        <ValleyMap/>
      </section>
    </main>
  </div>
}

view StormPicker() {
  <div class="segmented storms" role="group" aria-label="Storm">
    for storm in Storm.all {
      <button aria-pressed={storm == workspace.storm} on.click={workspace.choose_storm(storm)}>
        "{storm.label} " <small>"{storm.depth} mm"</small>
      </button>
    }
  </div>
}
