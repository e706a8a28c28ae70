// Where the land that someone can spare should go, and what it would do there.
import ../figures { amount_text, cells_text }
import ../rules/grid { Cell }
import ../rules/offer { Planting, most_spared }
import ../rules/slivers { slivers_between }
import ../viewing
import ../workspace
import ./advice { AimPicker, NoAdvice, PlantButton, Scope }

pub view OfferAdvice() {
  live cells = viewing.offer.map(pick => pick.cell)
  live total = viewing.offer.sum(pick => pick.kept)
  live planted = viewing.planting.cover.label
  live effect = if @total < 0 { "add" } else { "keep back" }

  <header><h2>"Where should the spare land go?"</h2><AimPicker/></header>
  <Choices/>
  if @cells.is_empty() {
    <NoAdvice fields="field" planted={@planted.lower_ascii()}/>
    return
  }
  <div class="offer-total">
    <p class="verdict">
      "{@planted} on {cells_text(@cells.size)}, would {@effect} {amount_text(@total.abs(), viewing.aim)} of {viewing.aim.name}."
    </p>
    <PlantButton
      aria-label="Plant the offer"
      on.plant={workspace.plant(@cells, viewing.planting.cover)}
    />
  </div>
  if @cells.size < viewing.spared {
    <p class="stopped">"It stops early, since no other field would help."</p>
  }
  if viewing.takes_slivers { <SliversLeft taken={@cells}/> }
  <ol class="picks offer" tabindex="-1">
    for at, pick in viewing.offer key at {
      // An amount below zero has its own sign.
      sign = if pick.kept < 0 { "" } else { "+" }
      <li>
        <button
          class="plain"
          title="Show the land that feeds it"
          on.click={viewing.trace_from(:cell(pick.cell))}
        >
          <span class="tag">"{at + 1}"</span>" {sign}{amount_text(pick.kept, viewing.aim)}"
          if pick.is_sliver { <small class="sliver">" sliver"</small> }
        </button>
      </li>
    }
  </ol>
  <small>
    "Each figure is what that cell adds to those before it."
    <span class="on-screen">" Press one to find it on the map."</span>
  </small>
  <Scope/>
}

// The box promises no slivers, so this owns up to any that the offer couldn't take.
view SliversLeft(taken: [Cell]) {
  live left = slivers_between(workspace.valley.basin, workspace.covers, taken)
  live own = @left.count(cell => viewing.is_advised[cell])
  live others = @left.size - @own

  if @own > 0 {
    <p class="left">
      "It leaves {@own.with_noun("sliver", "slivers")}, since no more land is spared."
    </p>
  }
  if @others > 0 {
    <p class="left">"It leaves {@others.with_noun("sliver", "slivers")} outside this farm."</p>
  }
}

view Choices() {
  <div class="row">
    <select
      aria-label="What to plant"
      value={viewing.planting}
      on.change={viewing.choose_planting(value)}
    >
      for planting in Planting.all {
        <option value={planting.name}>{planting.cover.label}</option>
      }
    </select>
    <select aria-label="Land to spare" value={viewing.spared} on.change={viewing.spare(value)}>
      for cells in 1..=most_spared { <option value={cells}>"Spare {cells_text(cells)}"</option> }
    </select>
    <label>
      <input
        type="checkbox"
        checked={viewing.takes_slivers}
        on.change={viewing.set_taking_slivers(checked)}
      />
      "Leave no slivers"
    </label>
  </div>
}
