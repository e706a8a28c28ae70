// How to use the page, and how its model works.
import widgets/dialog { Dialog }
import widgets/shortcuts
import ../commands { commands }
import ../rules/runoff { cell_meters }

pub view Help(on.close) {
  <Dialog class="help" aria-label="About this page" on.close={on.close()}>
    <header class="row">
      <h2>"How it works"</h2>
      <button class="end" on.click={on.close()}>"Close"</button>
    </header>
    <div class="columns">
      <div class="wide stack">
        <h3>"To show why position matters"</h3>
        <ol>
          <li>"Paint a wetland on a hilltop. It catches only the rain that falls on it."</li>
          <li>"Undo that, and paint the same wetland on a brown stream."</li>
          <li>"Trace it, to see how much land now drains through it."</li>
          <li>"Play the storm, and then try a heavier one."</li>
        </ol>
        <h3>"To advise one landowner"</h3>
        <ol>
          <li>"Choose one of the six farms above the map, and rename it if you like."</li>
          <li>
            "Brush over its land with Mark, which takes cells from any other farm. Unmark frees its own. Painting, Erase and Start over leave farms alone."
          </li>
          <li>
            "Read the farm's figures. What its paint keeps back is how much more would leave the map if that farm alone went back to its starting covers."
          </li>
          <li>
            "Wetlands and Strips now give up only its fields. The totals, gauges and shading are still for the whole valley."
          </li>
          <li>
            "In Offer, say how much land can be spared. It picks the best cell, then the best given that one, and so on, which may miss a better set. Plant paints them all."
          </li>
          <li>
            "Tick “Leave no slivers” if no tractor would come in for one field with the offer's cells on both sides, left and right or above and below. The offer then takes each such sliver next, even if it keeps back nothing or does harm. It still takes only this farm's fields, and no more than was spared, and says if that leaves a sliver."
          </li>
          <li>"Print the page, for a handout with the farm's name, boundary and figures."</li>
        </ol>
        <h3>"The model"</h3>
        <ul>
          <li>
            "Each cell is {cell_meters} m across. It passes its runoff and soil to the lowest of its eight neighbors."
          </li>
          <li>
            "A grass strip filters what crosses the ground, but not what's already in a stream. A wetland takes in both."
          </li>
          <li>"A hollow is a pond, which spills once it's full. It can't be painted."</li>
          <li>
            "The valleys and the usual rates are made up, so this shows the idea and can't predict a real river."
          </li>
        </ul>
        <p class="muted">"Your paint, farms and rates are saved in this browser."</p>
      </div>
      <div class="stack">
        <h3>"Keys"</h3>
        <shortcuts.Sheet commands={commands}/>
        <p class="muted">
          "On the map, the arrows move, Shift takes longer steps, and Enter uses the tool."
        </p>
      </div>
    </div>
  </Dialog>
}
