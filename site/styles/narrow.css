/* On a tablet, a phone or paper, the results go under the map. */
@media (max-width: 960px), print {
  .app > main { flex-direction: column; align-items: stretch; gap: 14px }
  .easel, .results { flex: none; max-width: none }
  .results { grid-template-columns: repeat(auto-fit, minmax(min(340px, 100%), 1fr)); align-items: start }
}

@media (max-width: 560px) {
  .masthead, .app > main { padding-inline: 10px }
  .masthead { justify-content: space-between }
  .storms, .layers { display: flex; width: 100% }
  .storms button, .layers button { flex: auto; height: auto; padding: 5px 3px; font-size: 0.86em }
  .storms button { flex-direction: column; gap: 0 }
  .headline .big { font-size: 1.25em }
  .results [role="tablist"] { gap: 12px; justify-content: space-between }
  .gauges table { font-size: 0.86em }
  .gauges :is(td, th) { padding-inline-end: 6px }
  .gauges :is(td, th):first-child { padding-inline-start: 6px }
  .comparison { white-space: normal }
  .comparison :is(b, .change) { white-space: nowrap }
}

.rates-note, .printed-rates, .covers { display: none }
.covers li { display: flex; align-items: center; gap: 6px }
.covers svg { width: 18px; height: 18px; border-radius: 3px }
.printed-rates { padding-inline: 20px; break-inside: avoid }
.printed-rates h2 { margin: 0; font: 600 1em var(--font-sans) }
.printed-rates ul { columns: 22em; margin: 2px 0 0; padding: 0; list-style: none; font-size: 0.92em }
.printed-rates li { margin: 0; break-inside: avoid }

@media print {
  .rates-note, .printed-rates { display: block }
  .farm { break-inside: avoid }
  .app { background: none; print-color-adjust: exact }
  .toolbar, .farm-bar, .lead, .cursor, .actions, .choices button, .offer-total button, .on-screen, .storms [aria-pressed="false"] { display: none }
}

/* The key takes its room from the gaps round it, so that the results begin no lower. On paper that's
   sideways, the map shrinks to share its sheet with the key and the legend. */
@media print {
  .app:has(.covers) {
    .covers { display: flex }
    .masthead { padding-top: 0 }
    .easel { gap: 4px }
    > main { gap: 6px }
    .map { max-width: calc((100vh - 7em) * 1.5) }
  }
}

/* On a farm's handout, the advice goes in the right half, under the farm's figures. Half of an A4
   sheet is about as narrow as a phone. */
@media print and (min-width: 690px) {
  .results:has(> .farm) {
    grid-template-columns: repeat(2, minmax(0, 1fr));
    grid-template-rows: auto 1fr;

    > :first-child { grid-row: span 2 }
    .headline .big { font-size: 1.25em }
    .gauges table, [role="tab"] { font-size: 0.86em }
    .comparison { white-space: normal }
    .comparison :is(b, .change) { white-space: nowrap }
    [role="tablist"] { gap: 12px }
  }
}
