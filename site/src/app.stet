import ./map/map { ValleyMap }

view Page() {
  <div class="app">
    <header class="masthead">
      <h1>"Paint the Watershed"</h1>
    </header>
    <main>
      <section class="easel" aria-label="Map">
        <ValleyMap/>
      </section>
    </main>
  </div>
}
