// A form for the rates. Nothing changes until all of it is valid and has been applied.
import fields
import extra/data_table
import widgets/dialog { AlertDialog }
import ../figures { amount_text }
import ../rules/land { Cover, CoverRates, Rates }
import ../rules/rate_names { RateName, Treatment }
import ../rules/runoff { filter_liters, usual_slope }
import ../workspace

data Row { cover: Cover }
Row is fields.Fields

pub view RatesEditor(on.close) {
  // Only the rates that differ between these two are saved, since another tab may change the
  // others.
  var original = workspace.rates
  var draft = workspace.rates

  fn use_usual_rates() {
    @original = workspace.rates
    @draft = Rates {}
  }

  <AlertDialog class="rates" aria-label="Edit the rates" on.close={on.close()}>
    <form
      on.submit={
        workspace.edit_rates(@original, @draft)
        on.close()
      }
    >
      <h2 tabindex="-1" autofocus>"How each cover treats rain"</h2>
      <p class="muted">
        "The usual numbers are only examples. Yours apply to the starting map too, so that the comparison stays fair."
      </p>
      <CoverTable rates={edit @draft}/>
      <small>
        "A cell soaks up the first rain, and sheds a share of the rest. That runoff erodes the given amount of soil on a {usual_slope}% slope, and more on a steeper one. "
        "The cell then holds a depth of the water that crosses it, and traps a share of the soil in the next {amount_text(filter_liters, :water)}."
      </small>
      <div class="columns">
        <label>
          {pond_heading(:pond_room)}
          <input inputmode="numeric" required value={edit @draft.pond_room}/>
        </label>
        <label>
          {pond_heading(:pond_traps)}
          <input inputmode="numeric" required value={edit @draft.pond_traps}/>
        </label>
      </div>
      <footer>
        <button type="button" class="ghost" on.click={use_usual_rates()}>
          "Use the usual rates"
        </button>
        <button type="button" on.click={on.close()}>"Cancel"</button>
        <button class="primary">"Apply"</button>
      </footer>
    </form>
  </AlertDialog>
}

view CoverTable(edit rates: Rates) {
  live columns = [data_table.column("cover", "Cover", sortable: false)] + Treatment.all.map(
    it => data_table.column(it.name, heading(it.label, it.unit), has_data: false)
  )
  live table =
    data_table.table(Cover.all.map(cover => Row { cover }), row => row.cover.name, @columns)

  <data_table.Table table={@table} label="Rates for each cover">
    view cell(row, field) {
      cover = row.cover
      if Treatment.from_name(field) is some(treatment) {
        match cover {
          :forest => <RateField cover={cover} treatment={treatment} rates={edit @rates.forest}/>
          :field => <RateField cover={cover} treatment={treatment} rates={edit @rates.field}/>
          :pavement => <RateField cover={cover} treatment={treatment} rates={edit @rates.pavement}/>
          :wetland => <RateField cover={cover} treatment={treatment} rates={edit @rates.wetland}/>
          :strip => <RateField cover={cover} treatment={treatment} rates={edit @rates.strip}/>
        }
      } else {
        <b><span class="key fill-{cover.name}"></span>{cover.label}</b>
      }
    }
  </data_table.Table>
}

view RateField(cover: Cover, treatment: Treatment, edit rates: CoverRates) {
  live label = "{cover.label} {treatment.name}"

  match treatment {
    :soaks => <input aria-label={@label} inputmode="numeric" required value={edit @rates.soaks}/>
    :sheds => <input aria-label={@label} inputmode="numeric" required value={edit @rates.sheds}/>
    :erodes => <input aria-label={@label} inputmode="numeric" required value={edit @rates.erodes}/>
    :holds => <input aria-label={@label} inputmode="numeric" required value={edit @rates.holds}/>
    :traps => <input aria-label={@label} inputmode="numeric" required value={edit @rates.traps}/>
  }
}

fn heading(label: Str, unit: Str) -> Text { "{label[..1].upper_ascii()}{label[1..]} ({unit})" }

fn pond_heading(name: RateName) -> Text { heading(name.label(), name.unit()) }
