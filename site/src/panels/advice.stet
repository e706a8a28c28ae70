// The parts that the panels of advice share.
import ../figures { amount_text }
import ../rules/runoff { Measure }
import ../viewing
import ../workspace

pub view AimPicker() {
  <div class="segmented" role="group" aria-label="What to keep back">
    for measure in Measure.all {
      <button
        class="small"
        aria-label="Keep back {measure.name}"
        aria-pressed={measure == viewing.aim}
        on.click={viewing.aim_at(measure)}
      >
        if measure == :soil { "Soil" } else { "Water" }
      </button>
    }
  </div>
}

// Says why there's nothing to plant. `fields` says which were tried, and `planted` what they were
// tried as.
pub view NoAdvice(fields: Str, planted: Str) {
  live gain = "keep back more {viewing.aim.name} as a {planted}, in this storm and at these rates"

  <p class="no-advice">
    if viewing.farm is some(farm) {
      if viewing.is_advised.has(true) {
        "On {workspace.name_of(farm)}, no {fields} would help. None would {@gain}."
      } else {
        "{workspace.name_of(farm)} is empty. Mark its land on the map, to get advice for it."
      }
    } else {
      "No {fields} would {@gain}."
    }
  </p>
}

// Says whose fields the advice is about.
pub view Scope() {
  if viewing.farm is some(farm) {
    <small class="scope">"Only the fields of {workspace.name_of(farm)} are given up."</small>
  }
}

// One place to plant, with a bar that compares what it would keep back with the `most` that any
// would.
pub view Choice(mark: Str, name: Str, detail: Str, kept: Int, most: Int, on.show, on.plant) {
  <li>
    <span class="tag">{mark}</span>
    <div>
      <b>{amount_text(kept, viewing.aim)}</b>
      <small>" {detail}"</small>
      <div class="bar fill-{viewing.aim.name}" style.width="{100 * max(kept, 0) / most}%"></div>
    </div>
    <button class="small ghost" aria-label="Show the land that feeds {name}" on.click={on.show()}>
      "Show"
    </button>
    <PlantButton class="small" aria-label="Plant {name}" on.plant={on.plant()}/>
  </li>
}

// Planting brings up new advice under the same button, which a double click would plant too.
pub view PlantButton(on.plant, ...button) {
  <button on.click={if event.click_count <= 1 { on.plant() }} ...>
    "Plant"
  </button>
}
