# Paint the Watershed

A web page for showing landowners why the position of a wetland matters. You paint forest, fields,
pavement, wetland and grass strips over a made-up valley, and it follows a storm's runoff and soil
downhill. It has no server, and saves your work in the browser.

It's written in Stet, whose pages are experimental. It has only been tried in Chromium.

    stet run --watch    # serves it at http://127.0.0.1:8080
    stet test           # needs Node 22.15 or later, and Chromium
    stet prove
    stet release        # writes the site to site/dist

## Using it

- **Pick a valley and a storm, and drag on the map.** The totals and the four gauges are compared
  with the starting map as you paint. Help lists the keys, which can paint too.
- **A stroke ends** when you let go, leave the tab or window, or the page finds that the button is up.
  What was drawn until then is saved, as one step for Undo. Escape drops a stroke that hasn't ended,
  and so does a touch that the device interrupts.
- **Undo** takes back your own last 200 changes in each valley, until the page is reloaded. Tabs
  share the valley, storm, rates, paint and farms.
- **Undo and Redo leave another tab's work.** Once another tab changes a cell's cover, this tab's
  earlier steps leave that cover alone, even if it's put back. The same goes for the cell's farm,
  which is judged apart. The rest of each step works as usual, and so do later steps on that cell.
  A change that's put back before this tab hears of it, as when this one is asleep, doesn't count.
- **Start over** asks first, naming the valley and the area that's repainted, which it keeps up to
  date if another tab paints. Cancel or Escape changes nothing. A yes clears that valley, even if
  another tab has opened a different one, as one step that Undo takes back there.
- **A double click or tap doesn't go through a dialog.** For half a second after a click or tap on a
  dialog or its backdrop, the page behind ignores any press within 30 pixels of it.
- **Your work is saved** as you go, but a browser that's killed may lose its last minute of saves.
- **Wetlands** puts the same small wetland in the best, the median and the worst field.
- **Strips** ranks the five stretches of bank where a grass strip would keep back the most. They're
  ranked by their totals, and not by the hectare. Show outlines the land that a strip filters: its
  own cells, and each hillside cell whose water first meets a stream or a pond at one of them. Its
  row gives that area, and Traced cell its makeup too. The way onward starts at its last cell.
- **Trace** outlines the land that feeds a cell, and shows where its water goes next. A pond
  is one body of water, so any of its cells gives all that feeds the pond, the way on from its
  outlet, and the whole pond's figures. The rain on it is "Shed here". Each figure is rounded by
  itself, so their sums can look a little apart.
- **Outlines** follow the ground, whatever the storm, so they include land behind a pond that doesn't
  spill. One stays on its land, through any planting or new ranking, until it's cleared or replaced,
  or any tab changes the valley.
- **All the rain** accounts for every liter, and **Rates** edits how each cover treats rain.
- The buttons under the map shade it by runoff, soil loss, a wetland's value or what changed, and
  play the storm.
- **Printing** the page gives a handout of the map and its results. At the top it says "Usual
  rates", or that they were edited. Each rate that differs is then listed after the results, with its
  unit, its value and the usual value. It names the chosen farm, with its boundary and figures,
  whichever panel is open. That panel goes in the right half, under the farm's figures, unless the
  paper is too narrow for two columns. An offer's handout shows whether "Leave no slivers" is ticked.
  The tool's cursor is never printed. With Land use, a key to the covers and ponds goes under the
  map, which shrinks if it has to, so that they share a sheet.

### Advising one landowner

- **Each valley has six farms,** which are empty at first. Choose one, or "Whole valley". That choice
  isn't saved or shared, and goes back to "Whole valley" when any tab changes the valley. The chosen
  farm's boundary is a bold dashed line, and the others are faint.
- **Mark** gives the brushed cells to the chosen farm, taking them from any other, and **Unmark**
  frees only its own. Both skip ponds, and each stroke is one step for Undo, in order with the
  painting. With "Whole valley" they do nothing, even if one is still held. Painting works anywhere,
  and it, Erase and Start over leave farms alone. Marking changes no total or gauge.
- **Rename** takes up to 30 characters, counted as Unicode code points, and drops the spaces at
  either end. A blank name restores the first one. It isn't a step for Undo. Two farms may share a
  name.
- **A farm's figures** are its area, what its own cells shed now and at the start, and what its paint
  keeps back. That's how much more would leave the map if this farm alone went back to its starting
  covers, so different farms' figures needn't add up. Paint that does harm "adds", and soil and water
  are judged apart. The figures follow a stroke as it's made, as the totals do.
- **Wetlands and Strips give up only the chosen farm's fields.** Any other cell in a run of bank is a
  gap, as forest is. Advice is still judged by what leaves the map, and Show includes the neighbors'
  land. The totals, the gauges and the shaded layers are always for the whole valley.
- **Offer** says where 1 to 25 cells of wetland or grass strip should go, among the fields of the farm
  or of the whole valley, on a bank or not. It picks one cell at a time, each the one that keeps back
  the most given those before it. A tie goes to the topmost, and then the leftmost. It stops early
  when no field would help. **This needn't find the best possible set,** since cells that are each
  second best may do more together. Plant paints them all as one step for Undo. Each cell has its
  number on the map. The first five have pins too, and pressing any pick pins it and outlines the
  land that feeds it. What to plant and how much to spare aren't saved.
- **Leave no slivers** starts unticked, and isn't saved or shared. A sliver is a field with this
  offer's cells directly left and right of it, or above and below. Earlier paint doesn't make one,
  and a pond isn't one. With the box ticked, the offer takes a sliver before any other pick, whatever
  it keeps back. Of all that there are by then, it takes the topmost, and then the leftmost. A sliver
  is numbered, counted and planted like any pick, and the list marks it. Its figure may be nothing or
  less, and an offer whose total is below zero "would add" that much.
- **A ticked offer can still leave a sliver, and then says so.** It never takes more than was spared,
  so a sliver stays if the land runs out first. Nor does it take one that isn't the chosen farm's.
- All advice holds still during a stroke. A panel that has none says why: the farm is empty, or no
  field would help.

## The model

The valleys and the usual rates are invented, so the page shows an idea and can't predict a real
river. The brief left these things open:

- A cell is 20 m square and has eight neighbors. Water is in whole liters, and soil in whole grams.
  A storm is one total, so there are no flood peaks, and the played drops only illustrate it.
- A cell soaks up the first rain and sheds a share of the rest. That picks up soil in proportion to
  the slope, up to 20%. Only a cell's own rain soaks in.
- A cell holds a depth of the water that crosses it, with that water's soil. It traps a share of the
  soil in the next 400 m³, and any more rushes through, so one small wetland can't clean a river.
- A stream begins where 1.6 ha drains, or where a pond spills. The cover painted there is its bank,
  and works only on what comes over the ground, except that a wetland takes in the stream too.
- A hollow is a pond up to the lowest gap in its rim, and can't be painted. It starts with 10% of its
  volume empty, and spills at one outlet once that's full. "Lowest" and "uphill" go by a pond's
  surface at its brim, and not by its bed.
- A cell on the edge drains to its lowest neighbor like any other, and off the map only if none is
  lower.
- The starting map is always run with the same storm and rates as yours.
- The advice only gives up fields, and ranks by how much less would leave the map. Strips are tried
  on every run of up to five cells along a stream, and each one listed is the best that's clear of
  those above it.

## The rules that it keeps

These are proved for any terrain, paint, rates and storm, with two limits:

- Apart from the one on Start over, the proofs are about what's worked out. What a click or a key
  sets off, and what the page draws, are only tested. REVIEWS.md has the faults that are known there.
- A sum that's too large would stop with an error, and not give a wrong answer. That this doesn't
  happen in the four valleys, even once the advice is planted, is only tested.

| Proved | Where that stops, and tests take over | In site/src |
|-|-|-|
| Each cell passes its water to its lowest neighbor, or one that ties for that. Water leaves only at the map's edge, and never flows uphill or in a circle. | | rules/drainage.stet |
| Each hollow is a pond up to the lowest gap in its rim, and no other cell is. Water leaves a pond only by an outlet, and never leaves a stream for a hillside. | That a pond has just one outlet, and where streams begin. | rules/drainage.stet, rules/basin.stet |
| Land soaks up, sheds and holds just what its own cover's five rates give, and a pond what the two pond rates give. Only a wetland or a pond takes water or soil out of a stream. | The slopes and the ponds' volumes that go into those sums. | rules/runoff.stet |
| The rain equals what soaks in, is held and leaves the map, to the liter. The soil that's washed off equals what's held and leaves, to the gram. Each cell takes in just what its neighbors pass to it. | | rules/routing.stet |
| Repainting any cells changes what cells soak up, shed, hold and pass on only there and downstream. | | rules/routing.stet |
| Painting or planting changes just the chosen cells, and never a pond. | Which cells a brush or a button chooses. The page tests also check after every event that no pond has been painted. | rules/basin.stet |
| Mark gives a farm just the brushed cells, and never a pond. Unmark frees just the brushed cells that are that farm's. | Which cells a brush chooses, and that marking changes no total or gauge. The page tests also check after every event that no pond has been marked. | rules/farms.stet |
| Saving or undoing a step changes a cell only if it still has the cover or farm that the step expects. | That every button saves this way, and that the Rates form saves only what was edited. | rules/steps.stet |
| Once a tab hears that another has changed a cell's cover, no presses of Undo and Redo through its earlier steps change that cover, even if it's put back. The same goes for the cell's farm. The rest of each step stays as it was, and a later step is recorded as just what it changed. | That the page tells the steps of each change that it hears of, in any valley, and catches up before each step. Two tabs are tested at random against a slow model. | rules/steps.stet |
| The land that feeds a cell is just the cells whose water reaches it. Its way onward follows its water off the map. | The areas given for that land. | rules/drainage.stet |
| A pond's cells give the outline and the figures of the outlet that their water leaves by. The outline is just the land whose water gets there, by way of any of those cells. | That all of a pond has the same outlet, so that it doesn't matter where it's traced. That's tried on generated ground, and on the page for every cell of every pond in the four valleys. | rules/tracing.stet |
| A traced pond's or cell's figures are what arrives from outside it, what all of it sheds and holds, and what its outlet passes on. The first two add up to the last two, to the liter and the gram. | Their rounding in the panel. | rules/ledger.stet |
| A strip's outline is just the cells whose water first meets a stream or a pond at that strip. | That this is the land whose soil the strip catches in a storm, its area, and how long the outline stays. | rules/tracing.stet |
| What a farm sheds is the sum over just its own cells. What its paint keeps back is how much more would leave the map, with just its cells put back to their starting covers. That's nothing if none of them is repainted. | Its area, and the words "keeps back" and "adds". | rules/farms.stet |
| Strips give up only the farm's fields, or any field for the whole valley. The first keeps back at least as much as those fields in any run of up to five stream cells. The rest follow in order, and no two share a field. A run is left out only if it wouldn't help, or overlaps one that does as much. Each figure is how much less would leave the map with that strip planted. | That the smaller of two equal strips wins, and that the page lists the first five. | rules/strips.stet |
| A wetland's figure is how much less would leave the map with it planted. Three places are advised whenever one would help, and all are the farm's fields, or any for the whole valley, outside ponds. No such field beats the best, or does less than the worst, and the typical one is their median. | | rules/wetlands.stet |
| An offer takes no more cells than were spared, only the farm's fields outside ponds, and none twice. Planting it lowers what leaves the map by just the sum of its picks, slivers included. Each pick that isn't a sliver helps, and keeps back the most given those before it. A tie goes to the topmost, and then the leftmost. It stops early only if no field would help. | That Plant paints those cells, once. | rules/offer.stet |
| A sliver is a field, outside ponds, with the offer's cells directly left and right of it, or above and below. With "Leave no slivers" ticked, an offer takes the farm's slivers before any other pick, the topmost and then the leftmost, and calls just those picks slivers. It leaves a sliver only if the spared land runs out, or the sliver isn't the farm's. Unticked, it picks only by what's kept back. | That the box turns this on, the signs and words in the panel, and its count of the slivers that are left. | rules/slivers.stet, rules/offer.stet |
| Start over runs only after a question has been answered yes. | What the question says, which valley is cleared, that Cancel changes nothing, and that Undo takes it back. | app.stet |
| The handout's list has just the rates that differ from the usual ones, and is empty only if none does. | Each line's words, numbers and unit, and that all 27 fit across the paper. | rules/rate_names.stet |
| Each pin gets a label that's wholly on the map, and clear of every other label and every pin's foot. | That a label is near its pin, that it keeps off an offer's cells, and that there's room for them all. Running out of room would stop with an error. | map/labels.stet |

These are only tested too:

- Making the valleys, and that no sum is too large in a cloudburst at the harshest rates.
- That the advice can be planted in such a storm. A test plants each of the five listed strips in all
  four valleys, for soil and for water, and gets just its figure. Another does so for an offer of 25
  cells in each valley, with "Leave no slivers" ticked and unticked.
- That work which was saved before there were farms still opens, and that the whole valley's advice
  is as it was.
- All else that the page draws and does, including the drawn outlines, the gauges, the rates editor,
  painting, renaming, undo and saving, when a stroke ends, double clicks on dialogs, what's printed,
  and that the advice is for the valley, farm, paint, storm and rates that are chosen.

The range of each rate, the length of a farm's name and the size of a saved map are checked at run
time, as they're entered or read back.

The offer's speed was measured by hand with `stet profile`, and no test times it. The largest took
about 0.6 s in Chromium, with every cell a field, at the harshest rates. Looking for slivers adds
under 10 ms. It isn't worked out while its panel is closed.

The hill shading, the thin rills, the look of the drops and how the handout breaks into sheets were
only checked by eye, as were the key's swatches and that the map's focus ring isn't printed. On A4 or
US Letter, a farm's offer runs onto a second sheet. No test leaves the window without also leaving
the tab, so that was only tried by sending the page the event.

## The code

In site/src, rules/ has the model and valley/ makes the valleys. Neither has any vars or views.
workspace.stet holds the painted map and its farms, hand.stet the tool, and viewing.stet what's being looked at.
map/ and panels/ draw them, with the styles in site/styles. double_press.stet guards the page behind
a dialog.

It uses Stet's look, data_table, perlin, icons, tabs, dialog, tooltips and shortcuts. It leaves out
undo, since its steps can't be edited when another tab paints, zoomable, since a drag on the map has
to paint and not pan, and panes, since the map's fixed shape sets the layout. The advice, an offer's
picks and the accounts are lists and not data tables, since their order is their meaning, and so are
the handout's rates, since paper can't be sorted. Nothing needed a menu or a toast.
