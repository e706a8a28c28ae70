# Reviews

Bugs 1 to 4 have since been fixed, and the handout now has a key to the covers.

## 2027-01-08, at e358dba

Cells are (column, row). Each case begins in Heron Vale, with the starting map, the usual rates and a
thunderstorm. All were seen in Chromium. Farm 1 has columns 45 to 54 of rows 5 to 17, unless it's said
otherwise.

### Bugs, worst first

**1. A double click on a dialog's button paints or marks the map behind it, and that's saved.**

- Input: in a window of 1400 by 900, click (5, 5) with the wetland brush that the page opens with.
  Press Start over, and double-click Cancel.
- Right: nothing changes, since README.md says "Cancel or Escape changes nothing". 0.36 ha is
  repainted and 38,494 kg of soil leaves, as after a single click.
- Seen: the nine cells from (44, 20) to (46, 22) become wetland, with no warning. 0.72 ha is
  repainted, and 33,214 kg leaves. Anything that Redo had is lost. Undo takes it back until a reload.
- Double-clicking "Clear the paint" leaves 0.36 ha of new wetland on the map that was to be cleared.
  One Undo then gives an empty map, and not the old paint.
- With Farm 1 chosen and Mark held, double-clicking Rename's "Save the name" gives the farm (50, 21)
  to (52, 23). It grows from 5.20 ha to 5.56 ha.
- Cancel did this at all five sizes of window that were tried, by a double tap on the phone's, and
  with 80 to 300 ms between the clicks.

**2. Undo can remove what another tab has painted or marked.**

- Input: open two tabs, both with the one-cell brush. In the first, paint wetland on (11, 19), and
  erase it. In the second, paint wetland there. Press Undo twice in the first.
- Right: the second tab's wetland stays, since README.md says "Undo leaves what another tab has
  painted or marked". It does stay if it's a cover that the first tab never put there.
- Seen: it's gone from both tabs, which show 0.00 ha repainted. Redo in the first brings it back.
- The same happens with Start over in place of Erase, and with Mark, Unmark and Mark for Farm 2 on
  (10, 22), which leaves that farm empty.

### For the owner to decide

- **"Leave no slivers" can leave slivers.** README.md and the panel both say so, but the ticket makes
  no exception. On Farm 1, six cells of grass strip leave (45, 15), and 13 leave two slivers. Once the
  six are planted, the next offer doesn't count that field as a sliver, so it's left without a word.
  Should an offer pass over a pick whose slivers it has no land for? A neighbor's sliver stays too:
  give Farm 1 just (45, 15) and (45, 17), and Farm 2 the field between them.
- **A rate that's out of range gets only "This isn't valid."** Try 50001 for what a field erodes, or
  101 for what it sheds. Nothing on the page gives the range.
- **A farm's handout splits its offer over two sheets,** as README.md says. On A4, only four of 25
  picks are on the sheet with the map. In landscape, the map's bottom edge goes onto the second sheet.
- **A tool's key doesn't work while a drop-down list has the focus,** as it does just after choosing
  from one. M then doesn't pick Mark, and T in the list of valleys opens Teal Mere.

### What else was tried, with no fault found

- A separate model, written in Python from README.md's rules, given each valley's heights, starting
  covers and drainage. It confirmed that water goes to a lowest neighbor and never in a circle, and
  that each pond has one outlet. It agreed with the page on 80 random plans, over all four valleys
  and with extreme rates: the gauges, a farm's figures, Wetlands, Strips, each pick of an offer, the
  slivers that are left, and the exact totals after planting. 23 of those offers took slivers.
- A double click, a double tap and a held Enter on an offer's Plant. 205 strokes, and then 200 of
  Undo and of Redo. A full store, and a saved plan that's cut short, which are both reported.
- Names with markup, emoji, Unicode spaces, and 30 or 31 characters. Rates with commas, decimals and
  Arabic digits. Handouts on A4, in dark mode too.
- The largest offer at the harshest rates, which took 0.5 to 0.9 s in the four valleys.

Not tried: other browsers, and a browser that's killed.

## 2027-01-08, a second review, at fec9acc

This looked where the review above didn't, and its cases begin the same way. The code hasn't changed
since, so bugs 1 and 2 are still open. The released page was tried in headless Chromium, with the
mouse, keys and touch sent through DevTools, and handouts printed to A4 PDFs.

### Bugs, worst first

**3. If the button is let go in another tab, the stroke never ends. The mouse then paints with no
button down.**

- Input: with the wetland brush that the page opens with, drag from (10, 10) to (14, 10). Keep the
  button down, switch to another tab, and let go there. Come back, and move the mouse from (14, 10)
  to (30, 30) without pressing anything.
- Right: moving alone paints nothing. 0.84 ha stays repainted and 38,639 kg of soil leaves, as when
  the button is let go before switching.
- Seen: wetland follows the mouse. 4.52 ha is repainted, and 29,321 kg leaves. A click there saves
  all of it. Escape drops all of it, including the 0.84 ha that was meant.
- Until then the stroke is shown but isn't saved, though README.md says "Your work is saved as you
  go". Reloading on coming back gives the starting map.
- It needs only that the page misses the release. A context menu or a switch of window may do that
  too, but neither could be tried here.

**4. The handout prints the tool's cursor, as if it were part of the results.**

- Input: pick Trace, click (45, 17), rest the mouse on (20, 17), and print without moving it, as one
  does with Ctrl+P.
- Right: the map has one outline, round the 12.44 ha that the handout's figures are for.
- Seen: it has a second area too, of 24.20 ha, which is lightened and edged in black. Nothing on the
  sheet says what that is.
- With Farm 1 chosen, Offer open and the mouse on (50, 8), the landowner's sheet has an outlined plot
  of nine cells on their farm, which nobody painted or offered.
- A cursor that the arrow keys moved is printed too, even once the focus has left the map. Focus the
  map, press Shift+Down, click Strips and print: there's a plot at (30, 25), beside strip 4's pin.

### For the owner to decide

- **The handout has no key to the covers.** On screen the tools' swatches are the key, and they
  aren't printed. So nothing on a farm's sheet says which color is wetland and which is grass strip.
- **On a phone, a pinch on the map paints and doesn't zoom.** At 390 by 800 a cell is 6 px wide, so
  people will try it. One pinch painted 2.16 ha, and the soil leaving fell to 28,707 kg.
- **On a phone, Show can seem to do nothing.** At that size the map is off the screen by the time the
  worst wetland's Show is in sight, and the page doesn't scroll to the outline.
- **A gauge's label can cover the advice.** On Farm 1, B hides (45, 16) and part of the cells above
  and below it. That's the lower end of the farm's only strip, on screen and on paper.
- **In forced colors, as with Windows' high contrast, the legend's swatches vanish,** and so do the
  dots on the two brushes that aren't chosen. The map's shades then can't be matched to amounts.

### What else was tried, with no fault found

- Tracing all 2,400 cells of each valley, with random paint in a cloudburst, and random rates in two
  of them. Each drawn outline held just the cells whose drawn way onward reaches it, and matched its
  area. Each cell's figures balanced, and agreed with its shade under Runoff and Soil loss. "What
  changed" took in every cell of land whose "Passed on" differed from the start.
- Going to another page and Back, with and without the browser's back-forward cache, and with another
  tab changing the valley and painting meanwhile.
- Storage that's blocked, and a full store with the tab hidden and shown. Both are reported, and
  painting and Undo go on.
- A stroke that's let go outside the window, or has a right click or Help in the middle of it.
  Closing Help or Rename by a click outside it. Escape in Help or a list, with an outline showing.
- Keys with nothing focused, on the checkbox, and as capitals. A held Enter on a wetland's Plant.
- Rates such as 3.000, 2,5, 1e3, 0x10, 50% and ５０, and narrowing the window with a bad one typed.
- Playing a cloudburst at the harshest rates, which ended by itself in 19 s.

Not tried: other browsers, a real mouse or phone, a screen reader, and a browser that's killed.
