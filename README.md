# Paint the Watershed

This web page shows why the position of a wetland matters. River authority staff use it with
landowners. They paint forest, fields, pavement, wetland and grass strips over a made-up valley, and
the page follows a storm's runoff and soil downhill. It says where a wetland or a strip would help
most, and prints a handout for the landowner.

The valleys and the usual rates are invented, so the page shows an idea and can't predict a real
river. It has no server, and saves your work in the browser.

## Try it

You need Stet, and Node 22.15 or later. Run this, and open http://127.0.0.1:8080.

    stet run --watch

The page first opens on Heron Vale in a thunderstorm, with 39,014 kg of soil leaving the map. If
you've used it before, open a private window to get these figures.

**Compare a wetland in two places.** The Wetlands panel tries the same one cell of wetland in the
best field, a typical one and the worst.

1. Press **Plant** in the row for the typical place. The soil leaving falls to 38,944 kg, by 0.2%.
2. Press **Undo**, which is the arrow at the top that curves left.
3. Press **Show** in the row for the best place, to outline the 2.56 ha that drain through it.
4. Press **Plant** in that row. The soil leaving falls to 36,920 kg, by 5.4%.
5. Press **Undo** again, and then **Clear the outline** under the map.

**Mark a farm, make an offer and print it.**

1. Above the map, change "Whole valley" to **Farm 1**.
2. Press **Mark**, and pick the widest brush, which is the largest of the three dots.
3. Click the small dot at the foot of gauge B's pin. The farm now has 37 cells, or 1.48 ha.
4. Open the **Offer** panel. It numbers five cells on the map, and says "Wetland on 5 cells,
   0.20 ha, would keep back 6,338 kg of soil."
5. Print from the browser. The handout has the map and its key, the farm's boundary and figures, and
   the offer.

You can also pick a cover and drag on the map to paint it. Help lists the keys, which can paint too.
The buttons under the map play the storm, and shade the map by runoff, soil loss, a wetland's value
or what changed.

## What's proved, and what's only tested

The three rules in SPEC.md are proved for any terrain, paint, rates and storm.

1. **Water never flows uphill or in a circle, and hollows are ponds.** Each cell passes its water to
   its lowest neighbor, or one that ties for that, and water leaves only at the map's edge. Each
   hollow is a pond up to the lowest gap in its rim, and no other cell is. Water leaves a pond only
   by an outlet, and never leaves a stream for a hillside. That a pond has just one outlet, and where
   streams begin, are only tested.
2. **The rain equals what soaks in, is held and leaves the map,** to the liter. The soil that's
   washed off equals what's held and leaves, to the gram. Each cell takes in just what its neighbors
   pass to it.
3. **Repainting changes results only there and downstream,** however many cells are repainted.

These are proved too, in the sense that the rules below give them.

- Each cell sheds and holds by its own rates. Its slope and a pond's volume are only tested.
- Painting, planting, Mark and Unmark change just the chosen cells, and never paint or mark a pond.
  Which cells a brush or a button chooses is only tested.
- Undo and Redo leave another tab's work, once this tab has heard of it. The hearing is only tested.
  Saving a step changes only the cells that are still as it expects.
- An outline has just the right cells, its way onward follows the water, and its figures add up. Its
  area, and that every cell of a pond gives the same answer, are only tested.
- What a farm sheds, and what its paint keeps back, are exact.
- The wetlands, the strips and an offer's picks and slivers are the right ones, and each figure is
  how much less would leave the map. Ties between strips, listing just five of them, and counting the
  slivers that are left, are only tested.
- Start over runs only after a yes. Its question, and which valley it clears, are only tested.
- The handout's list has just the rates that differ from the usual ones.
- A pin's label is on the map, and clear of every other label and every pin's foot.

Apart from the one on Start over, the proofs are about what's worked out. What a click or a key sets
off, and what the page draws, prints and saves, are only tested, as is the making of the valleys.

A sum that's too large, or a label with no room, would stop with an error and not give a wrong
answer. That neither happens is only tested. Rates, names and saved maps are checked against their
limits as they're entered or read back.

The light on the hills, the rills, the drops, the key's swatches, the focus ring and the breaks
between sheets were only checked by eye. No test leaves the window without leaving the tab, or
measures speed. Timed by hand, the largest offer takes under a second.

## The rules

### Water and soil

- A cell is 20 m square and has eight neighbors. Water is in whole liters, and soil in whole grams.
  A storm is one total, so there are no flood peaks, and the played drops only illustrate it.
- A cell soaks up the first of its own rain, and sheds a share of the rest. That runoff picks up soil
  in proportion to the slope, up to 20%.
- A cell holds a depth of the water that crosses it, with that water's soil. It traps a share of the
  soil in the next 400 m³, and any more rushes through, so one small wetland can't clean a river.
- A cell on the edge drains off the map only if no neighbor is lower.
- A stream begins where 1.6 ha drains, or where a pond spills. The cover painted there is its bank,
  and works only on what comes over the ground, except that a wetland takes in the stream too.
- A pond can't be painted or marked. It starts partly empty, and spills at one outlet once it's full.
  "Lowest" and "uphill" go by its surface at the brim, and not by its bed.
- The totals and the four gauges are compared with the starting map, in the same storm and at the
  same rates. They and the shaded layers are always for the whole valley. "All the rain" gives the
  totals unrounded.

The Rates form takes these whole numbers. The first five are set for each cover.

| Rate | Range |
|-|-|
| Soaks up | 0 to 2,000 mm |
| Sheds | 0 to 100% |
| Erodes | 0 to 50,000 g per m³ |
| Holds | 0 to 2,000 mm |
| Traps | 0 to 100% |
| Room left in ponds, usually 10% | 0 to 100% |
| Soil that a full pond traps, usually 50% | 0 to 100% |

### Painting, Undo and saving

- A stroke ends when you let go, leave the tab or window, or the page finds that the button is up.
  Escape drops a stroke that hasn't ended, and so does a touch that the device interrupts. The totals
  and a farm's figures follow a stroke as it's made, while the advice holds still.
- Each stroke, Plant and Start over is one step. Undo takes back your own last 200 steps in each
  valley, until the page is reloaded.
- The valley, storm, rates, paint, farms and their names are saved as you go, and tabs share them.
  The Rates form saves only what you edited. The chosen farm and an offer's choices aren't saved or
  shared.
- Once another tab changes a cell's cover, this tab's earlier steps leave that cover alone, even if
  it's put back. The same goes for the cell's farm, which is judged apart. The rest of each step works
  as usual, and so do later steps on that cell. A change that's put back before this tab hears of it,
  as when this one is asleep, doesn't count.
- Start over asks first, naming the valley and the area that's repainted, which it keeps up to date
  if another tab paints. Cancel or Escape changes nothing. A yes clears that valley, even if another
  tab has opened a different one.
- A double click on Plant plants once. For half a second after a click or tap on a dialog or its
  backdrop, the page behind ignores any press within 30 pixels of it.

### Outlines

- Trace outlines the land that feeds a cell, and shows where its water goes next. Any cell of a pond
  gives all that feeds the pond, the way on from its outlet, and the whole pond's figures, where the
  rain on it is "Shed here". Each figure is rounded by itself, so their sums can look a little apart.
- A strip's Show outlines the land that it filters: its own cells, and each hillside cell whose water
  first meets a stream or a pond at one of them. Its row gives that area, and Traced cell its makeup
  too. The way onward starts at its last cell.
- An outline follows the ground, whatever the storm or the farm, so it includes the neighbors' land,
  and land behind a pond that doesn't spill. It stays through any planting or new ranking, until it's
  cleared or replaced, or any tab changes the valley.

### Farms

- Each valley has six farms, which are empty at first. The chosen one's boundary is a bold dashed
  line, and the others are faint. The choice goes back to "Whole valley" when any tab changes the
  valley.
- Mark gives the brushed cells to the chosen farm, taking them from any other, and Unmark frees only
  its own. With "Whole valley" they do nothing, even if one is still held.
- Farms and paint are independent. Marking changes no total or gauge, painting works anywhere, and
  painting, Erase and Start over leave farms alone.
- Rename takes up to 30 characters, counted as Unicode code points, and drops the spaces at either
  end. A blank name restores the first one, and two farms may share a name. It isn't a step for Undo.
- A farm's figures are its area, what its own cells shed now and at the start, and what its paint
  keeps back. That's how much more would leave the map if this farm alone went back to its starting
  covers, so different farms' figures needn't add up. Paint that does harm "adds", and soil and water
  are judged apart.

### Advice

- Advice gives up only fields, which are the chosen farm's if there is one. It ranks them by how much
  less soil or water would leave the map. A panel that has none says why: the farm is empty, or no
  field would help.
- Wetlands puts one cell of wetland in the best, the median and the worst field.
- Strips tries every run of up to five cells along a stream, where any cell that can't be given up is
  a gap. It lists five, each the best that's clear of those above it. They're ranked by their totals
  and not by the hectare, and the smaller wins a tie.
- Offer says where 1 to 25 cells of wetland or grass strip should go, on a bank or not. It picks one
  cell at a time, each the one that keeps back the most given those before it. A tie goes to the
  topmost, and then the leftmost. It stops early only when no field would help. **This needn't find
  the best possible set,** since cells that are each second best may do more together.
- Each pick has its number on the map, and the first five have pins. Pressing any pick pins it and
  outlines the land that feeds it. Plant paints them all.
- A sliver is a field with this offer's cells directly left and right of it, or above and below.
  Earlier paint doesn't make one, and a pond isn't one. "Leave no slivers" starts unticked. Once it's
  ticked, the offer takes a sliver before any other pick, the topmost and then the leftmost of all
  that there are by then. A sliver is counted and planted like any pick, and the list marks it. Its
  figure may be nothing or less, and an offer whose total is below zero "would add" that much.
- An offer never takes more than was spared, or land that isn't the farm's. So **a ticked offer can
  still leave a sliver,** and then says so.

### The handout

- Printing gives the map and its results, without the tool's cursor or the focus ring. With Land use,
  a key to the covers and ponds goes under the map, which shrinks if it has to, so that they share a
  sheet.
- The top says "Usual rates", or that they were edited. Each rate that differs is then listed after
  the results, with its unit, its value and the usual value.
- The chosen farm's name, boundary and figures are printed whichever panel is open. That panel goes
  in the right half, under the farm's figures, unless the paper is too narrow for two columns. An
  offer shows whether "Leave no slivers" is ticked.

## Known limits

- Stet's pages are experimental. This one has only been tried in Chromium, and not on a real phone or
  with a screen reader. A browser that's killed may lose its last minute of saves.
- On a phone, a pinch on the map paints and doesn't zoom. Show can also seem to do nothing there,
  since the page doesn't scroll back to the map.
- A tool's key doesn't work while a drop-down list has the focus, as it does just after you choose
  from one. In the list of valleys, T opens Teal Mere.
- A rate that's out of range gets only "This isn't valid." The ranges are in the table above.
- Once an offer that leaves a sliver is planted, the next offer doesn't count or mention that sliver.
- A gauge's label can cover the advice, on screen and on paper.
- On A4 or US Letter, a farm's offer runs onto a second sheet. On paper that's sideways, so can the
  bottom of a shaded map.
- In forced colors, such as Windows' high contrast, the legend's swatches vanish, and so do the dots
  on the brushes that aren't chosen.

## Working on the code

    stet test       # also needs Chromium, and takes several minutes
    stet prove
    stet release    # writes the site to site/dist

The code is in site/src, and starts at app.stet.

- rules/ has the model, the advice and nearly all of the proofs, and valley/ makes the valleys.
  Neither has any vars or views.
- workspace.stet saves the work, in the form that plan.stet gives.
- hand.stet draws a stroke, draft.stet shows it, and history.stet makes it a step for Undo.
- results.stet routes the storm, and viewing.stet has the advice and the outline that are in view.
- map/, panels/ and the other views draw the page, with the styles in site/styles. handout.stet and
  handout.css are for paper.

Tests are in a .tests file beside their code, or in one that's named for their subject, such as
two_tabs.tests. The page tests share helpers.tests. A spec function or a slow model may look like a
copy of the code that it checks. Keep the two apart, or one slip would change both.

The page uses Stet's look, data_table, perlin, icons, tabs, dialog, tooltips and shortcuts. It leaves
out undo, whose steps can't be edited when another tab paints. It leaves out zoomable, since a drag
on the map has to paint, and panes, since the map's fixed shape sets the layout. The advice, an
offer's picks and the accounts are lists and not data tables, since their order is their meaning. So
are the handout's rates, since paper can't be sorted. Nothing needed a menu or a toast.
