.results { flex: 1 0 400px; max-width: 33em; min-width: 0; display: grid; grid-template-columns: minmax(0, 1fr); gap: 12px }
.sheet { background: var(--card); border: 1px solid var(--border); border-radius: 10px; overflow: hidden }
.results h2 { margin: 0; font: 600 1em var(--font-sans) }
.results p, .results dl, .results dd { margin: 0 }
.results small { color: var(--muted-foreground) }
.panel { display: grid; grid-template-columns: minmax(0, 1fr); margin: 0; gap: 10px; padding: 12px 14px }

.headline { display: grid; grid-template-columns: repeat(3, 1fr); gap: 8px; padding: 12px 14px 8px; white-space: nowrap }
.headline dt, .headline .muted { color: var(--muted-foreground); font-size: 0.92em }
.headline .big { font-size: 1.45em; font-weight: 650; font-variant-numeric: tabular-nums }
.results .soil { color: var(--soil) }
.results .water { color: var(--water) }
.change { font-size: 0.9em; color: var(--muted-foreground) }
.change.better { color: light-dark(#17733a, #6fd394); font-weight: 650 }
.change.worse { color: light-dark(#bb2d20, #ff9084); font-weight: 650 }

.results .gauges { margin: 0; padding: 0; border: 0; border-top: 1px solid var(--border); border-radius: 0 }
.gauges button { white-space: nowrap }
.gauges table { table-layout: fixed; width: 100% }
.gauges :is(td, th) { padding: 3px 12px 3px 0; height: auto; overflow: visible }
.gauges :is(td, th):first-child { padding-inline: 12px 0; width: 31% }
.comparison { display: grid; justify-content: end; justify-items: end; line-height: 1.25 }
.comparison b { font-weight: 600 }
.tag {
  display: inline-grid;
  place-items: center;
  flex: none;
  width: 20px;
  height: 20px;
  border-radius: 5px;
  background: light-dark(#16394a, #35677f);
  color: white;
  font-size: 12px;
  font-weight: 700;
}

.account { display: grid; gap: 7px }
.account + .account { margin-top: 8px }
.account h2, .facts > div { display: flex; justify-content: space-between; align-items: baseline; gap: 12px }
.facts { display: grid; grid-template-columns: minmax(0, 1fr); gap: 4px }
.facts dd { font-variant-numeric: tabular-nums; text-align: end }
.shares { display: flex; height: 14px; border-radius: 4px; overflow: hidden; background: var(--muted) }
.key { display: inline-block; width: 10px; height: 10px; margin-inline-end: 6px; border-radius: 3px }
.fill-soaked { background: #8fae62 }
.fill-held { background: #35b3a5 }
.fill-water { background: #3f9be6 }
.fill-soil { background: #a8621f }
.fill-forest { background: #4a8755 }
.fill-field { background: #e5cb8c }
.fill-pavement { background: #85868d }
.fill-wetland { background: #5fd6c4 }
.fill-strip { background: #a9dc4f }
.keys { display: flex; flex-wrap: wrap; gap: 2px 12px; margin: 0; padding: 0; list-style: none; font-size: 0.92em }
.keys li { margin: 0; white-space: nowrap }

.panel > header { display: flex; flex-wrap: wrap; justify-content: space-between; align-items: center; gap: 8px }
.results [role="tablist"] { padding-inline: 14px }
.ledger > div { display: grid; grid-template-columns: 1fr 5.8em 5.8em }

.farm { gap: 6px }
.farm h2 { overflow-wrap: anywhere }
.farm b { font-weight: 600 }
.farm small { display: block }

.no-advice, .scope { overflow-wrap: anywhere }
.verdict { font: 1.25em / 1.3 var(--font-heading) }
.choices { display: grid; gap: 8px; margin: 0; padding: 0; list-style: none }
.choices li { display: flex; align-items: center; gap: 4px; margin: 0 }
.choices li > div { flex: 1; min-width: 0; margin-inline: 4px }
:is(.choices, .picks) .tag { border-radius: 50%; background: var(--pin) }
.choices .bar { height: 6px; min-width: 2px; margin-top: 2px; border-radius: 3px }

.offer-total { display: flex; justify-content: space-between; align-items: start; gap: 12px }
.offer-total button { flex: none }
.picks { display: grid; grid-template-columns: repeat(auto-fill, minmax(7.6em, 1fr)); gap: 6px 4px; margin: 0; padding: 0; list-style: none }
.picks li { margin: 0; white-space: nowrap; font-variant-numeric: tabular-nums }
.picks .sliver { display: block; margin-inline-start: 24px; line-height: 1.1 }
