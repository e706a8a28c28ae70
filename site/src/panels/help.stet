// How to use the page, and how its model works.
import widgets/dialog { Dialog }
import widgets/shortcuts
import ../commands { commands }
import ../rules/runoff { cell_meters }

pub view Help(on.close) {
  <Dialog class="help" aria-label="About this page" on.close={on.close()}>
    <header class="row">
      <h2>"How it works"</h2>
      <button class="end" on.click={on.close()}>"Close"</button>
    </header>
    <div class="columns">
      <div class="wide stack">
        <h3>"To show why position matters"</h3>
        <ol>
          <li>"Paint a wetland on a hilltop. It catches only the rain that falls on it."</li>
          <li>"Undo that, and paint the same wetland on a brown stream."</li>
          <li>"Trace it, to see how much land now drains through it."</li>
          <li>"Play the storm, and then try a heavier one."</li>
        </ol>
        <h3>"The model"</h3>
        <ul>
          <li>
            "Each cell is {cell_meters} m across. It passes its runoff and soil to the lowest of its eight neighbors."
          </li>
          <li>
            "A grass strip filters what crosses the ground, but not what's already in a stream. A wetland takes in both."
          </li>
          <li>"A hollow is a pond, which spills once it's full. It can't be painted."</li>
          <li>
            "The valleys and the usual rates are made up, so this shows the idea and can't predict a real river."
          </li>
        </ul>
        <p class="muted">"Your paint and your rates are saved in this browser."</p>
      </div>
      <div class="stack">
        <h3>"Keys"</h3>
        <shortcuts.Sheet commands={commands}/>
        <p class="muted">
          "On the map, the arrows move, Shift takes longer steps, and Enter uses the tool."
        </p>
      </div>
    </div>
  </Dialog>
}
