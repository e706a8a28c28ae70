// What leaves the valley and passes each gauge, beside the same for the starting map.
import fields
import extra/data_table
import ../draft
import ../figures { amount_text, area_text, change_text, share_text }
import ../results
import ../rules/grid { Cell }
import ../rules/runoff { Load, Measure }
import ../viewing
import ../workspace

pub view Headline() {
  live (was, now) = (results.was.totals.leaving, results.now.totals.leaving)
  live repainted = draft.is_repainted.count(it => it)

  <dl class="headline">
    <Leaving label="Soil leaving" measure={:soil} was={@was} now={@now}/>
    <Leaving label="Water leaving" measure={:water} was={@was} now={@now}/>
    <div>
      <dt>"Repainted"</dt>
      <dd class="big">{area_text(@repainted)}</dd>
      <dd class="muted">"{share_text(@repainted, draft.covers.size)} of the map"</dd>
    </div>
  </dl>
}

view Leaving(label: Str, measure: Measure, was: Load, now: Load) {
  <div>
    <dt>{label}</dt>
    <dd class="big {measure.name}">{amount_text(now.of(measure), measure)}</dd>
    <dd><Change was={was.of(measure)} now={now.of(measure)}/></dd>
  </div>
}

view Change(was: Int, now: Int) {
  <span class="change" class.better={now < was} class.worse={now > was}>
    {change_text(was, now)}
  </span>
}

view Comparison(measure: Measure, was: Load, now: Load) {
  <span class="comparison">
    <span>
      <b>{amount_text(now.of(measure), measure)}</b>
      " "
      if now.of(measure) != was.of(measure) {
        <Change was={was.of(measure)} now={now.of(measure)}/>
      }
    </span>
    <small>" was {amount_text(was.of(measure), measure)}"</small>
  </span>
}

data Reading { letter: Text, name: Text, cell: Cell, was: Load, now: Load }
Reading is fields.Fields

pub view Gauges() {
  live readings = workspace.valley.gauges.map(gauge => Reading {
    letter: gauge.letter,
    name: gauge.name,
    cell: gauge.cell,
    was: results.was.flows[gauge.cell].out,
    now: results.now.flows[gauge.cell].out,
  })

  live columns = [
    data_table.column("letter", "Gauge"),
    data_table.column("now.soil", "Soil"),
    data_table.column("now.water", "Water"),
  ]
  live table = data_table.table(@readings, reading => reading.letter, @columns)

  <data_table.Table
    table={@table}
    label="Gauges, compared with the starting map"
    class="gauges"
    cards={false}
  >
    view cell(reading, field) {
      match field {
        "now.soil" => <Comparison measure={:soil} was={reading.was} now={reading.now}/>
        "now.water" => <Comparison measure={:water} was={reading.was} now={reading.now}/>
        else => <button
          class="plain"
          aria-label="Trace {reading.name}"
          on.click={viewing.inspect(reading.cell)}
        >
          <span class="tag">{reading.letter}</span>" {reading.name}"
        </button>
      }
    }
  </data_table.Table>
}
