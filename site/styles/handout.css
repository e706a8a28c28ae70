/* The page as it's printed. narrow.css has already put the results under the map. */

/* These are the views in src/handout.stet, which show only on paper. */
.covers, .rates-note, .printed-rates { display: none }

@media print {
  .app { background: none; print-color-adjust: exact }
  .farm { break-inside: avoid }

  /* The controls are no use on paper. */
  .toolbar, .farm-bar, .lead, .actions, .choices button, .offer-total button, .on-screen, .storms [aria-pressed="false"] { display: none }

  /* The cursor and the map's focus ring would look like part of the results. */
  .cursor { display: none }
  .map:has(.surface:focus-visible) { outline: none }

  /* The key to the covers takes its room from the gaps round it, so that the results begin no
     lower than under a shaded map. */
  .covers { display: flex }
  .covers li { display: flex; align-items: center; gap: 6px }
  .covers svg { width: 18px; height: 18px; border-radius: 3px }
  .app:has(.covers) {
    .masthead { padding-top: 0 }
    .easel { gap: 4px }
    > main { gap: 6px }

    /* On paper that's sideways, the map shrinks to share its sheet with the key. The masthead takes
       3em of the sheet's height, and the key and the legend a little over 3em, so 7em leaves some to
       spare. The map is 1.5 times as wide as it's high. */
    .map { max-width: calc((100vh - 7em) * 1.5) }
  }

  /* The rates. */
  .rates-note { display: block }
  .printed-rates { display: block; padding-inline: 20px; break-inside: avoid }
  .printed-rates h2 { margin: 0; font: 600 1em var(--font-sans) }
  .printed-rates ul { columns: 22em; margin: 2px 0 0; padding: 0; list-style: none; font-size: 0.92em }
  .printed-rates li { margin: 0; break-inside: avoid }

  /* On a farm's handout, the advice goes in the right half, under the farm's figures. 690px is just
     under the 698px that A4 has inside margins of half an inch, which is the narrowest paper that's
     tested with two columns. Half of that is about as narrow as a phone, so the results are cramped. */
  @media (min-width: 690px) {
    .results:has(> .farm) {
      container: cramped / inline-size;
      grid-template-columns: repeat(2, minmax(0, 1fr));
      grid-template-rows: auto 1fr;

      > :first-child { grid-row: span 2 }
      [role="tab"] { font-size: 0.86em }
    }
  }
}
