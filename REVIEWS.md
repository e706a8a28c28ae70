# Reviews

## 2027-01-08, at e358dba

Cells are (column, row). Each case begins in Heron Vale, with the starting map, the usual rates and a
thunderstorm. All were seen in Chromium. Farm 1 has columns 45 to 54 of rows 5 to 17, unless it's said
otherwise.

### Bugs, worst first

**1. A double click on a dialog's button paints or marks the map behind it, and that's saved.**

- Input: in a window of 1400 by 900, click (5, 5) with the wetland brush that the page opens with.
  Press Start over, and double-click Cancel.
- Right: nothing changes, since README.md says "Cancel or Escape changes nothing". 0.36 ha is
  repainted and 38,494 kg of soil leaves, as after a single click.
- Seen: the nine cells from (44, 20) to (46, 22) become wetland, with no warning. 0.72 ha is
  repainted, and 33,214 kg leaves. Anything that Redo had is lost. Undo takes it back until a reload.
- Double-clicking "Clear the paint" leaves 0.36 ha of new wetland on the map that was to be cleared.
  One Undo then gives an empty map, and not the old paint.
- With Farm 1 chosen and Mark held, double-clicking Rename's "Save the name" gives the farm (50, 21)
  to (52, 23). It grows from 5.20 ha to 5.56 ha.
- Cancel did this at all five sizes of window that were tried, by a double tap on the phone's, and
  with 80 to 300 ms between the clicks.

**2. Undo can remove what another tab has painted or marked.**

- Input: open two tabs, both with the one-cell brush. In the first, paint wetland on (11, 19), and
  erase it. In the second, paint wetland there. Press Undo twice in the first.
- Right: the second tab's wetland stays, since README.md says "Undo leaves what another tab has
  painted or marked". It does stay if it's a cover that the first tab never put there.
- Seen: it's gone from both tabs, which show 0.00 ha repainted. Redo in the first brings it back.
- The same happens with Start over in place of Erase, and with Mark, Unmark and Mark for Farm 2 on
  (10, 22), which leaves that farm empty.

### For the owner to decide

- **"Leave no slivers" can leave slivers.** README.md and the panel both say so, but the ticket makes
  no exception. On Farm 1, six cells of grass strip leave (45, 15), and 13 leave two slivers. Once the
  six are planted, the next offer doesn't count that field as a sliver, so it's left without a word.
  Should an offer pass over a pick whose slivers it has no land for? A neighbor's sliver stays too:
  give Farm 1 just (45, 15) and (45, 17), and Farm 2 the field between them.
- **A rate that's out of range gets only "This isn't valid."** Try 50001 for what a field erodes, or
  101 for what it sheds. Nothing on the page gives the range.
- **A farm's handout splits its offer over two sheets,** as README.md says. On A4, only four of 25
  picks are on the sheet with the map. In landscape, the map's bottom edge goes onto the second sheet.
- **A tool's key doesn't work while a drop-down list has the focus,** as it does just after choosing
  from one. M then doesn't pick Mark, and T in the list of valleys opens Teal Mere.

### What else was tried, with no fault found

- A separate model, written in Python from README.md's rules, given each valley's heights, starting
  covers and drainage. It confirmed that water goes to a lowest neighbor and never in a circle, and
  that each pond has one outlet. It agreed with the page on 80 random plans, over all four valleys
  and with extreme rates: the gauges, a farm's figures, Wetlands, Strips, each pick of an offer, the
  slivers that are left, and the exact totals after planting. 23 of those offers took slivers.
- A double click, a double tap and a held Enter on an offer's Plant. 205 strokes, and then 200 of
  Undo and of Redo. A full store, and a saved plan that's cut short, which are both reported.
- Names with markup, emoji, Unicode spaces, and 30 or 31 characters. Rates with commas, decimals and
  Arabic digits. Handouts on A4, in dark mode too.
- The largest offer at the harshest rates, which took 0.5 to 0.9 s in the four valleys.

Not tried: other browsers, and a browser that's killed.
