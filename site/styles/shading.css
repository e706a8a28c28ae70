/* Each shade is a `color`, so that the map and its legend share it. */
.wash { fill: #fbf9f2; opacity: 0.72 }
.shaded .waterways { opacity: 0.35 }
.map :is([class^="band-"], .affected, .repainted) { fill: currentColor }
.legend .key:not(.line) { background: currentColor; box-shadow: 0 0 0 1px rgb(128 128 128 / 0.5) }
.legend { color: var(--muted-foreground) }
.key.line { width: 18px; height: 5px; vertical-align: middle }
.key.boundary { background: repeating-linear-gradient(90deg, #24150a 0 4px, #ffd83d 4px 7px) }
.legend li:has(.boundary) { white-space: normal; overflow-wrap: anywhere }
.key.contour { height: 1px; background: #9a8560 }

.layer-runoff { --faint: #dcebf7; --strong: #0b4a91 }
.layer-erosion { --faint: #fdeccd; --strong: #802d05 }
.layer-gains { --faint: #ecd3ef; --strong: #5e0b6b }
.band-0 { color: var(--faint) }
.band-1 { color: color-mix(in oklch, var(--faint), var(--strong) 22%) }
.band-2 { color: color-mix(in oklch, var(--faint), var(--strong) 46%) }
.band-3 { color: color-mix(in oklch, var(--faint), var(--strong) 72%) }
.band-4 { color: var(--strong) }
.affected { color: #ffb52e }
.repainted { color: #c2185b }
