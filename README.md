# Ore Sent to Waste

A dashboard for a made-up gold mine whose mill got poorer rock than the plan promised. It lays the
planned and the surveyed digging lines over a grid of blocks, splits the blocks that they cross, and
shows where ore was dumped, where waste was milled, and what each mistake cost.

It's a web page with no server, written in Stet. Stet's pages are experimental, and this one has
only been tried in Chromium.

    stet run --watch      # serves it at http://127.0.0.1:8080, and needs Node 22.15 or later
    stet test             # runs the tests, most of them in Chromium
    stet test --scripts   # also checks a printout and high contrast
    stet prove            # proves the claims
    stet release          # writes the site to site/dist

## Using it

- **Drag the cut-off,** the least grade that's worth milling, to see which mistakes were built into
  the plan and which came from digging off the line.
- **Set the gold price,** in whole dollars a gram from 20 to 300, **and the recovery,** in whole
  percent from 50 to 100. They start at 100 and 90. While a field holds anything else, the figures
  keep the last good value, and a message names it: "Enter whole dollars, 20 to 300. Using $31."
- **Press a bar** for a level, a shift or an excavator to filter the page. Press it again to
  let it go. Dug rock that a shift or an excavator leaves out is blank, as the legend then says.
- **Pick a block** on the plan or in the table to see its pieces. The arrow keys move to the next,
  and a zoomed plan follows. The page scrolls, if it must, until the outlined block is wholly in
  the window, and clear of the masthead and the close-up.
- **Tab to a level,** and the block that Enter would pick is outlined, and brought into sight too.
- **Close the close-up** by a key from inside it, and the focus goes back to the name or the level
  that last opened it. If the table no longer shows that name, it goes to the block's level. The
  plan doesn't move, so when it's zoomed, its frame names the level that has the focus.
- **Replay** the fifteen days of digging, or drag to one of them. A finger that scrolls the page
  from this slider or the cut-off's leaves its value, and the table's page, as they were.
- **Press a crew** to choose its shift and excavator, and again to let both go. Those two filters
  mark the crews that match, and don't shorten the list or change its figures.
- **Sign off a level** by "How much ore reached the mill", beside the crews or below them.
- Further down are what moved the mill's grade, gold or earnings, where every tonne went, and a
  table of misplaced pieces to download. The address keeps the filters, the cut-off, the day, the
  price and the recovery, so it can be shared.
- Any change of one of those puts the table back on page 1, with the same sorting and rows per page.
- **Rest the mouse on a ribbon or a bar** for its tonnes. The tooltip closes if that figure changes,
  as in a replay, and opens again when the mouse comes back.
- **Print it, or use high contrast,** and the swatches and bars keep the plan's colours. There the
  chosen bar has a ring, and the others aren't faded. A panel is kept on one sheet if it fits.

## Limits

- The least width is 360 px.
- A window that's 340 px high has room for any block. In a lower one, a block that's zoomed all the
  way in may not fit, and then its top shows.
- Where the close-up is below the plan, as on a narrow phone, a low window shows the block first,
  and the close-up may need a scroll. On a zoomed plan, the zoom buttons can cover part of a block.
- A scroll that starts on the day's slider pauses a replay.
- A pinch or a press on a slider moves it, even a press on the cut-off's handle.
- The address takes the cut-off in hundredths, as in `cutoff=95`, and ignores `0.95`.
- The waterfall's steps of gold are each rounded, so they may miss their total.
- Four buttons drop the keyboard's focus when they're pressed: "Clear filters", a filter's own button
  in the masthead, the headline's crew, and "Use the plan's 0.80".

## What counts as what

Rock at or above the cut-off is ore, and the rest is waste.

| Planned for | Went to | If it's ore | If it's waste |
|-|-|-|-|
| the mill | the mill | milled | **milled by the plan** |
| the mill | the dump | **lost by digging** | dumped by luck |
| the dump | the mill | milled by luck | **milled by digging** |
| the dump | the dump | **lost by the plan** | dumped |

The brief left these open, so they're decisions:

- A block has one grade throughout, and is dug whole, by one excavator in one shift.
- Pieces weigh whole tonnes, so the tonnages on the page add up exactly. Each is rounded up or down
  so that the block's total is kept, and not always to the nearer tonne. So a sliver may count as
  one tonne, or be dropped.
- The summary, the flow and the waterfall give gold in grams under 1,000 g, and in kilograms from
  there up. The table, the close-up and the download always give grams.
- The plan's promise covers only the ground that's been dug, so that like is compared with like.
- The planned lines were drawn for 0.80 g/t. Moving the cut-off judges them afresh, and doesn't
  redraw them.
- Rock in the ground has no crew yet, so only the level filters it.
- A crew is one excavator on one shift. The headline names the one that strayed most, unless just
  one is chosen.
- Each step in the mill's grade depends on the steps before it. Their total doesn't.

## What it costs

A tonne at the cut-off just pays for its milling, so milling costs cut-off × price × recovery a
tonne. A piece's **stake** is its tonnes × the gap between its grade and the cut-off × price ×
recovery, to the nearest dollar, halves up. Every total is a sum of these whole dollars.

- Milled ore earns its stake, milled waste loses it, and the dump earns nothing.
- A misplaced piece costs its stake, and a lucky one saves it.
- Rock that hasn't been dug earns and costs nothing.
- A crew's net cost is what its digging mistakes cost, less what its luck saved. No crew is charged
  for the plan's mistakes. The highest comes first, and ties go by excavator and then by shift.
- Price and recovery change no tonnage, grade, gold or blame.

The ticket left these open, so they're decisions:

- A field takes effect at each key, so typing 301 passes through a good price of 30, which its
  message then names. Spaces around a number are ignored. An entry that's refused, or that gives the
  value already in force, leaves the table on its page.
- With no shift or excavator chosen, no crew is marked. With just one of them chosen, three are, and
  pressing one of those chooses it.
- Grade, Gold or Dollars isn't kept in the address, just as the plan's colouring isn't.
- Like the grade's, the scales for gold and dollars needn't start at zero. When a feed earns less
  than nothing, a line marks $0 and the side below it is shaded.

## Signing off a level

Each level has a row, top level first, and choosing a level leaves just its own.

- A level's ore is all of its blocks at or above the cut-off, on either side of the lines, dug or not.
- Each tonne of it is at the mill, lost or not dug yet, and the three add up exactly. Ore milled by
  luck is at the mill. Waste is in none of them.
- The figures follow the cut-off and the day. The shift, the excavator, the price and the recovery
  don't change them.

The ticket's cases are all of levels that are dug out, so these are decisions:

- Ore that's still in the ground is never lost. It has its own figure, "not dug yet", which a row
  shows only while there is some.
- The share is of all the level's ore, so it starts at 0.0% and grows as the level is dug.
- A row gives one figure for what's lost. Its bar splits that into the plan's and the digging's,
  since the plan has a colour for each.

## The rules that it keeps

These are proved for any blocks, filter, cut-off, day, price and recovery. The proofs say nothing of
numbers too large for 64 bits, where the code panics.

| Rule | What's proved | In site/src/rules/ |
|-|-|-|
| Every dug tonne goes to exactly one destination. | The mill's tonnes and gold are just those of the dug blocks' pieces inside the surveyed line, at any cut-off. The dump's are those of the pieces outside it, and together they're all that was dug. The plan's promise is the dug pieces inside the planned line. | totals.stet, ledger.stet |
| Metal is conserved when blocks are split. | A block's pieces have all of its tonnes and gold, and no more. In the accounts, each piece appears once, with its own tonnes and destinations, and its block's level, grade and crew. | block.stet |
| A piece weighs what its area does. | The lines cut a block into shapes, and those on the same sides of both lines make one piece. Each shape is counted once. A piece's weight is within a tonne of what its area weighs, and only a piece of under a tonne can be dropped. Cutting the shapes, measuring them and finding their sides of the lines are only tested. | block.stet, rock.stet |
| Average richness is weighted by tonnage. | A total's grade is its gold over its tonnes, to the nearest 0.01 g/t. A total of 0 t has no grade. | rock.stet, ledger.stet |
| Rock that hasn't been dug is never lost. | A block is in the ground until the day that it's dug. Lost ore is just the dug ore outside the surveyed line, and unwanted waste just the dug waste inside it. | block.stet, totals.stet |
| Blame goes to the right party. | A mistake is the plan's if the rock went where it was planned to, and the digging's if it didn't. The crew that's found has the largest share of its own rock off the line, and one is found whenever any strayed. Naming it in the headline is only tested. | totals.stet, parcel.stet, finding.stet |
| The explanation leaves nothing over. | Each of the waterfall's steps, from a perfect feed to the real one, has just the rock that its label names, and changes the feed's tonnes and gold by just that. The flow's ore, waste, mill and dump have the same totals as the accounts. | bridge.stet, ../drawing/ribbons.stet |
| A filter keeps just the chosen rock. | It keeps all the dug rock that matches every choice, all the rock in the ground on the chosen levels, and nothing else. | filter.stet |
| A bar chart counts nothing twice. | Each level, shift and excavator has one bar, with just its own dug rock. A chart's bars add up to the tonnes and gold that the page would show with that chart's filter off. The cut-off's chart is only tested. | filter.stet |
| The table agrees with the summary. | Every row is a misplaced piece of a chosen block that had been dug. Under each of the four mistakes the rows add up to the summary's tonnes and gold, and so in all to the ore lost and the waste milled. | misplaced.stet |
| The download has the table's numbers. | The file has the headings and one line for each row that it's given, and every number reads back exactly. | misplaced.stet |
| Gold that's there is never shown as zero. | A total of gold is written as zero only if it is zero. Under 1,000 g it's written exactly, in grams, and from there up in kilograms. The rounding of kilograms, and that the summary, the flow and the waterfall write their gold this way, are only tested. | ../units.stet |
| Money is rounded once. | A dug piece's stake is the rule's amount to the nearest dollar, and the cost of milling is to the nearest cent, both with halves up. | prices.stet |
| The dollars add up exactly. | Each of the summary's and the cards' costs is the sum of the stakes of just its own misplaced pieces, and each row of the table costs its own stake. The cost of mistakes is the same in all three, and is what all the ore would earn less what the mill's feed earns. Each of the waterfall's three feeds earns its ore's stakes less its waste's, and each step changes that by just its own rock's. | balance.stet, stakes.stet, misplaced.stet |
| A crew pays only for its own digging. | Each of the nine crews is listed once. Its mistakes and its luck are the stakes of just its own rock that went off the line on the chosen levels. For the crews that match the filter, mistakes less luck comes to what the plan's promise earns less what the mill's feed earns. Working out each crew's net cost, which sets the list's order, is only tested. So are marking and pressing a crew. | charges.stet, balance.stet |
| Rock that hasn't been dug earns and costs nothing. | Its stake is zero, and the stakes under each fate are the same without it. | prices.stet, balance.stet |
| A level's row adds up to its ore. | Each level has one row, top first, or just the chosen level has. Its ore is the tonnes of its whole blocks at or above the cut-off, on any day. What's at the mill is just the dug ore that went there, what's lost is just the dug ore that went to the dump, and the rest is the ore in blocks that hadn't been dug. The three add up to its ore exactly. The share, the bar, and that the panel is given every crew's rock are only tested. | sign_off.stet |
| Prices change no rock. | The accounts of tonnes, gold and blame are never given a price, and the table's tonnes and gold agree with them at any price. | ledger.stet, misplaced.stet |

The proofs start from the shapes that a block was cut into, and stop at the figures that the views
are given. One thing is checked as the page runs: a block whose shapes have no area, or no finite
one, panics and isn't weighed. These are only tested:

- **The geometry,** which uses floating point: where a line cuts a block, whether a point is inside
  a line, and a shape's area. Tests use shapes worked out by hand, and a model that measures a block
  in thin strips and shares no code with the geometry (site/src/rules/strips.tests). Every piece of
  every block in the mine is compared with that model, and so are blocks under generated lines.
- **The made-up mine,** including that no two blocks share a place or a name.
- **The way from the controls to the rules:** the address, what the two fields accept, what pressing
  a bar or a crew chooses, and that each view passes on the chosen filter, day, cut-off and prices.
- **The table's sorting and paging,** which controls turn it back to page 1, that it gives all of
  its rows to the download, and the words in the file.
- **All that the page shows,** including the headline's wording, how dollars are written, which
  pieces the close-up puts a price on, the gold that it gives for the whole block, and that the page
  takes its averages from the proved function. Page tests read back the figures, the labels, the
  shapes on the plan and the charts' shapes, and compare them with a plain model in
  site/src/reading.tests. That model starts from the same split blocks, which the strips check.
- **That a figure is for the choices on show:** the dollars are for the price and recovery that the
  fields or their messages give, and no tooltip keeps an old figure.
- **Paper and high contrast,** by test/print_and_contrast.mjs. In six scenes, each swatch and bar has
  its colour, and each label but a disabled button's has a contrast of 4.5 or more. High contrast is
  Chromium's imitation of it, and the paper is its PDF. Where sheets break has only been looked at.
- **Phones and keyboards:** that the picked block stays in sight at four widths and in five low
  windows, that nothing in the masthead overlaps from 360 px up, that a scroll by a finger changes
  no figure, and that no figure needs a mouse. Also that the keyboard never loses the focus by
  opening or closing the close-up, that the focus is then in the window, and that Tab shows each
  level's block. A crew keeps the focus when it's pressed or the list is reordered, and the largest
  sums and the levels' rows fit a width of 360, where the table scrolls sideways. The focus's
  outlines have only been looked at. Touch is Chromium's imitation of it, and no real phone or
  screen reader has been tried.

## The code

In site/src/, rules/ has the accounts and the geometry, made_up/ invents the mine from a fixed seed,
and drawing/ lays out paths and charts. None of those has any state. dashboard.stet holds what the
person has chosen, and views/ draws it. views/focus.stet moves the keyboard's focus and scrolls the
page, and views/tips.stet closes an old tooltip, both by the browser's own API. rules/totals.stet and
rules/balance.stet only state claims, and rules/proofs/ has the longer lemmas.

The page uses Stet's look, data table, zoomable, dialog, tooltips and icons. It leaves out:

- widgets/range_slider, which has two thumbs where the cut-off and the day each need one.
- widgets/tabs, since the plan's two colourings are one picture and not two panels, and so are the
  waterfall's Grade, Gold and Dollars. Both use the look's segmented buttons.
- extra/data_table for the waterfall, the crews, the levels' ore and a block's pieces, whose few
  rows are parts of a drawing and have an order that can't be chosen. Each crew's row is also one
  button.
