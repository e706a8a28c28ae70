// Where all of the rain and soil went. The figures aren't rounded, so anyone can add them up.
import ../figures { share_text }
import ../results
import ./share_bar { Share, ShareBar }

pub view Balance() {
  live totals = results.now.totals

  <Account
    title="Rain that fell"
    unit="L"
    total={@totals.rain}
    shares={[
      Share { name: "soaked", label: "Soaked in", amount: @totals.soaked },
      Share { name: "held", label: "Held by ponds and land", amount: @totals.held.water },
      Share { name: "water", label: "Left the map", amount: @totals.leaving.water },
    ]}
  />
  <Account
    title="Soil washed off"
    unit="g"
    total={@totals.shed.soil}
    shares={[
      Share { name: "held", label: "Held by ponds and land", amount: @totals.held.soil },
      Share { name: "soil", label: "Left the map", amount: @totals.leaving.soil },
    ]}
  />
}

view Account(title: Str, unit: Str, total: Int, shares: List<Share>) {
  <section class="account">
    <h2>"{title} " <span class="number">"{total.with_commas()} {unit}"</span></h2>
    if total == 0 { return }
    <ShareBar shares={shares} total={total}/>
    <dl class="facts">
      for share in shares {
        <div>
          <dt>
            <span class="key fill-{share.name}"></span>
            "{share.label} "
            <small>{share_text(share.amount, total)}</small>
          </dt>
          <dd>"{share.amount.with_commas()} {unit}"</dd>
        </div>
      }
    </dl>
  </section>
}
