dialog.rates, dialog.help { width: min(54rem, 100vw - 24px); max-width: none }
.rates form { max-width: none }
.rates td input { width: 6.5em }
.rates input:invalid { border-color: var(--destructive); outline-color: var(--destructive) }
.help :is(ol, ul) { margin: 0; padding-inline-start: 1.4em }
.rates h2 { outline: none }
