# Ore Sent to Waste

This dashboard explains why a made-up gold mine's mill got poorer rock than the plan promised. It
shows where valuable rock was dumped, where worthless rock was milled, who was to blame and what it
cost. It's a web page with no server, written in Stet.

## What the words mean

- A rock's **grade** is its grams of gold in a tonne, or g/t.
- The **cut-off** is the least grade that's worth milling. Rock at or above it is **ore**, and the
  rest is **waste**.
- The pit has four **levels**, each a grid of **blocks** with names such as 410-J6. The page draws
  them from above, as a plan.
- The **planned line** encloses the rock that was meant for the mill. The **dug line**, which the
  surveyors measured, encloses the rock that went there. The rest went to the dump.
- The lines split a block into **pieces**. A piece that didn't go where it was planned to is **off
  the line**.
- A **crew** is one of the three excavators on one of the three shifts.
- The mill's **feed** is the rock that it gets, and the **recovery** is the share of the feed's gold
  that it gets out.

Each dug piece meets one of eight fates. The four in bold are **mistakes**, and their pieces are
**misplaced**. A mistake is the digging's if the piece is off the line, and otherwise the plan's.

| Planned for | Went to | If it's ore | If it's waste |
|-|-|-|-|
| the mill | the mill | milled | **milled by the plan** |
| the mill | the dump | **lost by digging** | dumped by luck |
| the dump | the mill | milled by luck | **milled by digging** |
| the dump | the dump | **lost by the plan** | dumped |

## Finding out why the mill got poorer rock

Start the page with `stet run --watch`, which needs Node 22.15 or later.

1. Open http://127.0.0.1:8080/. The headline says "The plan promised 2.00 g/t. The mill got
   1.86 g/t."
2. Scroll to "What moved the mill's grade". This chart is the **waterfall**, which goes in steps from
   a perfect feed to the planned one, and on to the real one. The largest step after the plan's
   promise is "Waste milled by digging", at +20,065 t and −0.15 g/t.
3. The headline says that Wombat on night shift strayed most, with 11.0% of its rock off the line.
   Press that name. From this crew the plan promised 1.83 g/t, and the mill got 1.40 g/t. Mistakes
   cost $296,565, of which $33,400 is the plan's and $263,165 the digging's.
4. Press 410-T7, the first block in the table at the foot of the page. The plan outlines it, and a
   **close-up** shows its pieces. Digging sent 551 t of its waste to the mill, at a cost of $8,926.
5. Drag the cut-off, under "What's worth milling?", from 0.80 to 1.00 g/t. More of the feed now
   counts as waste, so the plan's mistakes cost $79,805 and the digging's $413,216.

So the mill's rock was poorer mainly because crews dug outside the planned line, and took in waste.

## The rules

### Rock

- A block has one grade throughout, and is dug whole, by one crew.
- Pieces weigh whole tonnes, so tonnages add up exactly. Each is rounded up or down to keep its
  block's total, not always to the nearer tonne, so a sliver may count as one tonne or be dropped.
- Rock that hasn't been dug is never lost, and earns and costs nothing. The plan's promise leaves it
  out, so that like is compared with like.
- The planned lines were drawn for 0.80 g/t. Another cut-off judges them afresh, and doesn't redraw
  them.
- The summary, the waterfall and the **flow**, which is "Where every tonne went", give gold in grams
  under 1,000 g, and in kilograms from there up. The table, its download and the close-up always
  give grams.
- The waterfall shows grade, gold or dollars. Each step in grade depends on the steps before it,
  though their total doesn't. No scale has to start at zero. When a feed earns less than nothing, a
  line marks $0 and the side below it is shaded.

### Money

- A tonne at the cut-off just pays for its milling, so milling costs cut-off × price × recovery a
  tonne, to the nearest cent.
- A piece's **stake** is its tonnes × the gap between its grade and the cut-off × price × recovery,
  to the nearest dollar. Halves round up, here and for milling. Every total is a sum of whole stakes.
- Milled ore earns its stake, milled waste loses it, and the dump earns nothing. So a misplaced piece
  costs its stake, and a lucky one saves it.
- The price and the recovery change no tonnage, grade, gold or blame.

### Crews

- The headline names the crew with the largest share of its own rock off the line, unless just one
  crew is chosen.
- A crew's net cost is what its digging mistakes cost, less what its luck saved. No crew is charged
  for the plan's mistakes. The list starts with the highest, and ties go by excavator and then by
  shift.
- A chosen shift or excavator marks the crews that match, and doesn't shorten the list or change its
  figures. With neither chosen, no crew is marked.
- Pressing a crew chooses its shift and its excavator. If both are already chosen, it lets both go.

### Signing off a level

"How much ore reached the mill" is beside the crews or below them. Each level has a row there, top
level first, and choosing a level leaves just its own.

- A level's ore is all of its blocks at or above the cut-off, on either side of the lines, dug or not.
- Each tonne of it is at the mill, lost or not dug yet, and the three add up exactly. Ore milled by
  luck is at the mill. A row shows "not dug yet" only while there is some.
- The share is of all the level's ore, so it starts at 0.0% and grows as the level is dug.
- A row has one figure for what's lost, and its bar splits that into the plan's and the digging's.
- Only the cut-off and the day change a row's figures.

### Choices

- Pressing a bar for a level, a shift or an excavator filters the page, and pressing it again lets it
  go. Dug rock that a shift or an excavator leaves out is blank on the plan, as the legend then says.
  Rock in the ground has no crew yet, so only the level filters it.
- The cut-off runs from 0.40 to 1.40 g/t.
- You can drag to any of the fifteen days of digging, or replay them. Choosing a day stops a replay,
  and no other choice does.
- The gold price is in whole dollars a gram from 20 to 300, and starts at 100. The recovery is in
  whole percent from 50 to 100, and starts at 90.
- A field takes effect at each key, and ignores spaces around a number. While it holds anything but
  a good value, the figures keep the last good one, and a message names it. So typing 301 gives
  "Enter whole dollars, 20 to 300. Using $30."
- The address keeps the filters, the cut-off, the day, the price and the recovery, so it can be
  shared. It doesn't keep the plan's colouring, or what the waterfall shows.
- A change to any choice that the address keeps puts the table back on page 1, with the same sorting
  and rows per page. An entry that's refused, or that gives the value in use, isn't a change.
- A finger that scrolls the page from either slider leaves its value, and the table's page, as they
  were.

### Blocks and the keyboard

- Pick a block on the plan or in the table to open its close-up. The arrow keys move to the next
  block. If they must, a zoomed plan pans and the page scrolls until the outlined block is wholly in
  the window, and clear of the close-up and of the **masthead** at the top of the page.
- Tab to a level outlines the block that Enter would pick, and brings it into sight too.
- Only a change of level resets the zoom. Choosing a level closes the close-up of a block on another.
- When a key closes the close-up from inside it, the focus goes back to the name or the level that
  last opened it. If the table no longer shows that name, it goes to the block's level. The plan
  doesn't move, so when it's zoomed, its frame names the level that has the focus.

### Tooltips, paper and high contrast

- Resting the mouse on a ribbon of the flow, or on a bar, gives its tonnes. The tooltip closes if
  that figure changes, as in a replay, and opens again when the mouse comes back.
- On paper and in high contrast, the swatches and bars keep the plan's colours. The chosen bar has a
  ring, and the others aren't faded. A panel is kept on one sheet if it fits.

## Limits

- Stet's pages are experimental, and this one has only been tried in Chromium, with its imitations
  of touch and high contrast. No real phone or screen reader has been tried.
- The least width is 360 px, where the table scrolls sideways.
- A window that's 340 px high has room for any block. In a lower one, a block that's zoomed all the
  way in may not fit, and then its top shows.
- Where the close-up is below the plan, as on a narrow phone, a low window shows the block first,
  and the close-up may need a scroll.
- On a zoomed plan, the zoom buttons can cover part of a block.
- A scroll that starts on the day's slider pauses a replay.
- A pinch or a press on a slider moves it, even a press on the cut-off's handle.
- The address takes the cut-off in hundredths, as in `cutoff=95`. It ignores `0.95`, like any other
  value that it can't use, and gives no message.
- The waterfall's steps of gold are each rounded, so they may miss their total.
- Four buttons drop the keyboard's focus when they're pressed: "Clear filters", a filter's own button
  in the masthead, the headline's crew, and "Use the plan's 0.80".

## What is proved

These hold for any blocks, filter, cut-off, day, price and recovery. The proofs start from the shapes
that a block was cut into, and stop at the figures that the views are given. They say nothing of
numbers too large for 64 bits, where the code panics. The files are in site/src/rules/.

| What is proved | Where |
|-|-|
| Every dug tonne goes to exactly one destination. The mill has just the tonnes and gold of the dug pieces inside the dug line, and the dump has the rest. The plan's promise is just the dug pieces inside the planned line. | totals.stet, ledger.stet |
| Splitting a block neither makes nor loses rock or gold. Each piece is in the accounts once, with its own tonnes and destinations, and its block's level, grade and crew. | block.stet |
| Each shape that the lines cut is counted once, and those on the same sides of both lines make one piece. A piece is within a tonne of what its area weighs, and only one of under a tonne can be dropped. | block.stet, rock.stet |
| An average grade is the gold over the tonnes, to the nearest 0.01 g/t. A total of 0 t has no grade. | rock.stet, ledger.stet |
| A block is in the ground until the day that it's dug, and until then it's in no loss and no sum of money. Lost ore, milled waste and the blame for each follow the table of fates. | block.stet, parcel.stet, totals.stet, prices.stet, balance.stet |
| Each step of the waterfall has just the rock that its label names, and changes the feed's tonnes, gold and earnings by just that rock's. Each of its three feeds earns its ore's stakes less its waste's. | bridge.stet, balance.stet |
| The flow's ore, waste, mill and dump have the same totals as the accounts. | ../drawing/ribbons.stet |
| A filter keeps all the dug rock that matches every choice, all the rock in the ground on the chosen levels, and nothing else. | filter.stet |
| Each level, shift and excavator has one bar, with just its own dug rock. A chart's bars add up to the tonnes and gold that the page would show with that chart's filter off. | filter.stet |
| Every row of the table is a misplaced piece of a chosen block that had been dug, and costs its own stake. At any price, the rows under each mistake add up to the summary's tonnes and gold, which are never given a price. | misplaced.stet, ledger.stet |
| The download has the headings and one line for each row that it's given, and every number reads back exactly. | misplaced.stet |
| The function that writes a total of gold picks the right unit, is exact in grams, and writes zero only for zero. | ../units.stet |
| A stake and the cost of milling follow their formulas, and are rounded once. | prices.stet |
| Each cost in the summary and on its two cards is the sum of just its own pieces' stakes. The cost of mistakes is the same in the summary, the cards and the table, and is what all the ore would earn less what the mill's feed earns. | balance.stet, stakes.stet |
| No crew has a larger share off the line than the one that's found, and one is found just when any strayed. | finding.stet |
| Each crew is listed once, with the stakes of just its own rock that went off the line on the chosen levels. For the crews that match the filter, mistakes less luck comes to what the plan's promise earns less what the mill's feed earns. | charges.stet, balance.stet |
| The sign-off's rows, their order, and each one's ore and its three parts follow the rules above. | sign_off.stet |

One thing is checked as the page runs. A block whose shapes have no area, or no finite one, panics
and isn't weighed.

## What is only tested

- **The geometry** uses floating point to cut a block into shapes, measure them and find their sides
  of the lines. Tests use shapes worked out by hand. They also compare every piece in the mine, and
  blocks under generated lines, with a model that measures in thin strips and shares no code with
  the geometry (site/src/rules/strips.tests).
- **The made-up mine** is tested, including that no two blocks share a place or a name.
- **The controls** are tested: the address, the two fields, pressing a bar or a crew, and the table's
  sorting and paging. So is that each view passes on the choices that are on show, that the download
  is given every row, and that the sign-off is given every crew's rock.
- **Some figures** have no proof. They are the cut-off's chart, a crew's net cost, which sets the
  list's order, a level's share and its bar, the rounding of kilograms, and the close-up's gold for a
  whole block.
- **All that the page shows** is tested. That includes the words in the headline and the download,
  how dollars are written, which crews are marked, which pieces the close-up puts a price on, that
  averages and gold come from the proved functions, and that no tooltip keeps an old figure. Page
  tests read back the figures, labels and shapes, and compare them with a plain model
  (site/src/testing/model.tests). It starts from the same split blocks, which the strips check.
- **Paper and high contrast** are tested in six scenes, by test/print_and_contrast.mjs. Each swatch
  and bar has its colour, and each label but a disabled button's has a contrast of 4.5 or more. The
  paper is Chromium's PDF. Where sheets break has only been looked at.
- **The layout** is tested. The picked block stays in sight at four widths and in five low windows,
  nothing in the masthead overlaps, and the largest sums and the levels' rows fit the least width.
- **Touch and the keyboard** are tested against the rules above, and no figure needs a mouse. Opening
  or closing the close-up leaves the focus in the window. A crew keeps the focus when it's pressed or
  the list is reordered. The focus's outlines have only been looked at.

## Working on the code

    stet test             # runs the tests, most of them in Chromium
    stet test --scripts   # also checks a printout and high contrast
    stet prove            # proves the claims
    stet release          # writes the site to site/dist

The code calls the waterfall the **bridge**, the close-up the **inspector**, a level's blocks and
lines a **bench**, and the dug line the **surveyed** one. A **parcel** is a piece as the accounts see
it on one day.

| In site/src/ | What it does |
|-|-|
| rules/ | It has the accounts, the geometry and their claims. totals.stet and balance.stet only state claims, and proofs/ has the helping lemmas. |
| made_up/ | It invents the mine from a fixed seed. |
| drawing/ | It lays out paths and charts. Like the two above, it has no state. |
| dashboard.stet | It holds what the person has chosen, which address.stet keeps in the address. |
| views/ | It draws the page. By the browser's own API, focus.stet moves the keyboard's focus, sight.stet pans the plan and scrolls the page, and tips.stet closes an old tooltip. |
| testing/ | It has the page tests' plain model, and their helpers to open, read and measure the page. |

The page uses Stet's look, data table, zoomable, dialog, tooltips and icons. It leaves out three
parts.

- widgets/range_slider has two thumbs, where the cut-off and the day each need one.
- widgets/tabs is for panels, but the plan's two colourings are one picture, and so are the
  waterfall's three measures. Both use the look's segmented buttons.
- extra/data_table isn't used for the waterfall, the crews, the levels' ore or a block's pieces.
  Their few rows are parts of a drawing, in an order that can't be chosen, and each crew's row is
  one button.
