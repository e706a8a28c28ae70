// One line of a list of figures, with a load's soil and its water.
import ../figures { amount_text }
import ../rules/runoff { Load }

pub view LoadLine(label: Str, load: Load) {
  <div>
    <dt>{label}</dt>
    <dd class="soil">{amount_text(load.soil, :soil)}</dd>
    <dd class="water">{amount_text(load.water, :water)}</dd>
  </div>
}
