.app {
  /* The map is as large as it can be while the controls above and below it stay in the window,
     but no narrower than the toolbar. */
  --map-width: max(55em, (100dvh - 18.5em) * 1.5);
  --paper: light-dark(#f6f3ea, #161a1b);
  --water: light-dark(#1f74bd, #6ab4f2);
  --soil: light-dark(#96531a, #dda064);
  min-height: 100dvh;
  background: var(--paper);
}
.masthead {
  display: flex;
  flex-wrap: wrap;
  align-items: center;
  gap: 8px 14px;
  max-width: max(80rem, var(--map-width) + 33em + 60px);
  margin-inline: auto;
  padding: 10px 20px;
}
.masthead h1 { margin: 0; font-size: 1.45rem; white-space: nowrap }
.actions { display: flex; align-items: center; margin-inline-start: auto }
.app > main { display: flex; justify-content: center; align-items: start; gap: 20px; padding: 0 20px 12px }
.easel { flex: 0 1 var(--map-width); min-width: 0; display: grid; grid-template-columns: minmax(0, 1fr); gap: 10px }

/* The results can be longer than the window, and the map stays in sight beside them. */
@media screen and (min-width: 961px) {
  .easel { position: sticky; top: 8px }
}

.lead { margin: 0; max-width: none; color: var(--muted-foreground) }

.toolbar, .tools { display: flex; flex-wrap: wrap; align-items: center; gap: 5px }
.toolbar { justify-content: space-between }
.tools button { padding-inline: 8px 10px; gap: 6px }
.tools button[aria-pressed="true"] {
  background: var(--primary);
  color: var(--primary-foreground);
  border-color: var(--primary);
}
.tools button[aria-pressed="true"] svg { color: inherit }
.tools .swatch { width: 20px; height: 20px; border-radius: 5px; box-shadow: 0 0 0 1px rgb(255 255 255 / 0.6) }
.farm-bar select { max-width: 100% }
.farm-bar .muted { margin-inline-start: 5px }
.brushes button { width: 30px; padding: 0 }
.dot { display: block; aspect-ratio: 1; border-radius: 50%; background: currentColor }
.dot-small { width: 5px }
.dot-medium { width: 10px }
.dot-large { width: 17px }
