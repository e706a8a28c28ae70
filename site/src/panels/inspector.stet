// The outlined land, and what the cell or the pond that it feeds does with what arrives.
import ../draft
import ../figures { area_text, share_text }
import ../hand
import ../results
import ../rules/grid { Cell }
import ../rules/land { Cover }
import ../rules/ledger { Ledger }
import ../viewing
import ../workspace
import ./load_line { LoadLine }
import ./share_bar { Share, ShareBar }

pub view Inspector() {
  if viewing.traced is some(traced) and viewing.catchment is some(catchment) {
    match traced {
      :cell(cell) => {
        <h2>{describe(cell)}</h2>
        <Makeup verb="drains" is_inside={catchment.is_inside}/>
        <Figures cell={cell}/>
      }
      :strip(_) => {
        <h2>"A grass strip on this bank"</h2>
        <Makeup verb="filters" is_inside={catchment.is_inside}/>
      }
    }
  } else {
    <h2>"Whose water comes here?"</h2>
    <p>
      "Trace any cell, or press a gauge's name above. The map outlines the land that feeds it, and shows where its water goes next."
    </p>
    <p><button on.click={hand.pick_tool(:trace)}>"Pick up the Trace tool"</button></p>
  }
}

fn describe(cell: Cell) -> Text {
  site = workspace.valley.basin.sites[cell]
  meters = workspace.valley.basin.drainage.levels[cell] / 1000
  match site.place {
    :hillside => "{draft.covers[cell].label} on a hillside, {meters} m up"
    :streamside => "{draft.covers[cell].label} along a stream, {meters} m up"
    :pond | :pond_outlet(_) => "Pond, {meters} m up"
  }
}

view Makeup(verb: Str, is_inside: [Bool]) {
  live size = is_inside.count(it => it)
  live shares = shares_of(is_inside)

  <p class="fed-by">
    "It {verb} "
    <b>{area_text(@size)}</b>
    ", which is {share_text(@size, is_inside.size)} of the map."
  </p>
  <ShareBar shares={@shares} total={@size}/>
  <ul class="keys">
    for share in @shares {
      <li>
        <span class="key fill-{share.name}"></span>"{share.label} {share_text(share.amount, @size)}"
      </li>
    }
  </ul>
}

// How many of the cells have each cover, or are pond.
fn shares_of(is_inside: [Bool]) -> List<Share> {
  var shares = Cover.all.map(cover => Share { name: cover.name, label: cover.label, amount: 0 })
  shares.push(Share { name: "water", label: "Pond", amount: 0 })
  for cell, site in workspace.valley.basin.sites {
    at = if site.place.is_pond() { Cover.all.size } else { Int(draft.covers[cell]) }
    if is_inside[cell] { shares[at].amount += 1 }
  }

  shares.filter(share => share.amount > 0)
}

view Figures(cell: Cell) {
  live now = Ledger.at(workspace.valley.basin.drainage, results.now.flows, cell)
  live was = Ledger.at(workspace.valley.basin.drainage, results.was.flows, cell)

  <dl class="facts ledger">
    <LoadLine label="Arrives from uphill" load={@now.arriving}/>
    <LoadLine label="Shed here" load={@now.shed}/>
    <LoadLine label="Held here" load={@now.held}/>
    <LoadLine label="Passed on" load={@now.out}/>
    <LoadLine label="Passed on at the start" load={@was.out}/>
  </dl>
  if workspace.valley.basin.sites[cell].place.is_pond() {
    <small>"These figures are for the whole pond."</small>
  }
}
