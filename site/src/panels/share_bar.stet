// A bar that's divided into the shares of a total.

pub data Share { key name: Literal, label: Text, amount: Int }

pub view ShareBar(shares: [Share], total: Int) {
  <div class="shares" aria-hidden="true">
    for share in shares {
      <span
        class="fill-{share.name}"
        style.width="{100.0 * F64(share.amount) / F64(total)}%"
      ></span>
    }
  </div>
}
