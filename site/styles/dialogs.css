dialog.rates { width: min(54rem, 100vw - 24px); max-width: none }
.rates form { max-width: none }
.rates td input { width: 6.5em }
.rates input:invalid { border-color: var(--destructive); outline-color: var(--destructive) }
