// The parts that the advice on strips and on wetlands share.
import ../figures { amount_text }
import ../rules/runoff { Measure }
import ../viewing

pub view AimPicker() {
  <div class="segmented" role="group" aria-label="What to keep back">
    for measure in Measure.all {
      <button
        class="small"
        aria-label="Keep back {measure.name}"
        aria-pressed={measure == viewing.aim}
        on.click={viewing.aim_at(measure)}
      >
        if measure == :soil { "Soil" } else { "Water" }
      </button>
    }
  </div>
}

// One place to plant, with a bar that compares what it would keep back with the `most` that any
// would.
pub view Choice(mark: Str, name: Str, detail: Str, kept: Int, most: Int, on.show, on.plant) {
  <li>
    <span class="tag">{mark}</span>
    <div>
      <b>{amount_text(kept, viewing.aim)}</b>
      <small>" {detail}"</small>
      <div class="bar fill-{viewing.aim.name}" style.width="{100 * max(kept, 0) / most}%"></div>
    </div>
    <button class="small ghost" aria-label="Show the land that feeds {name}" on.click={on.show()}>
      "Show"
    </button>
    // Planting puts another place in this row, which a double click would plant too.
    <button
      class="small"
      aria-label="Plant {name}"
      on.click={if event.click_count <= 1 { on.plant() }}
    >
      "Plant"
    </button>
  </li>
}
