/* On a tablet, a phone or paper, the results go under the map. */
@media (max-width: 960px), print {
  .app > main { flex-direction: column; align-items: stretch; gap: 14px }
  .easel, .results { flex: none; max-width: none }
  .results { grid-template-columns: repeat(auto-fit, minmax(min(340px, 100%), 1fr)); align-items: start }
}

/* A phone. */
@media (max-width: 560px) {
  .masthead, .app > main { padding-inline: 10px }
  .masthead { justify-content: space-between }
  .storms, .layers { display: flex; width: 100% }
  .storms button, .layers button { flex: auto; height: auto; padding: 5px 3px; font-size: 0.86em }
  .storms button { flex-direction: column; gap: 0 }
  .results { container: cramped / inline-size }
  .results [role="tablist"] { justify-content: space-between }
  .gauges :is(td, th) { padding-inline-end: 6px }
  .gauges :is(td, th):first-child { padding-inline-start: 6px }
}

/* Results that have little room, on a phone or in half of a farm's handout. Naming their container
   `cramped` turns these on, whatever its width. */
@container cramped (min-width: 0) {
  .headline .big { font-size: 1.25em }
  .gauges table { font-size: 0.86em }
  .comparison { white-space: normal }
  .comparison :is(b, .change) { white-space: nowrap }
  .results [role="tablist"] { gap: 12px }
}
