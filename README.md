# Ore Sent to Waste

A dashboard for a made-up gold mine whose mill got poorer rock than the plan promised. It lays the
planned and the surveyed digging lines over a grid of blocks, splits the blocks that they cross, and
shows where ore was dumped and where waste was milled.

It's a web page with no server, written in Stet. Stet's pages are experimental, and this one has
only been tried in Chromium.

    stet run --watch    # serves it at http://127.0.0.1:8080, and needs Node 22.15 or later
    stet test           # runs the tests, most of them in Chromium
    stet prove          # proves the claims
    stet release        # writes the site to site/dist

## Using it

- **Drag the cut-off,** the least grade that's worth milling, to see which mistakes were built into
  the plan and which came from digging off the line.
- **Press a bar** for a level, a shift or an excavator to filter the whole page. Press it again to
  let it go.
- **Pick a block** on the plan or in the table to see its pieces. The arrow keys move to the next.
- **Replay** the fifteen days of digging, or drag to one of them.
- Further down are what moved the mill's grade, where every tonne went, and a table of misplaced
  pieces to download. The address keeps the filters, the cut-off and the day, so it can be shared.

## What counts as what

Rock at or above the cut-off is ore, and the rest is waste.

| Planned for | Went to | If it's ore | If it's waste |
|-|-|-|-|
| the mill | the mill | milled | **milled by the plan** |
| the mill | the dump | **lost by digging** | dumped by luck |
| the dump | the mill | milled by luck | **milled by digging** |
| the dump | the dump | **lost by the plan** | dumped |

The brief left these open, so they're decisions:

- A block has one grade throughout, and is dug whole, by one excavator in one shift.
- Pieces weigh whole tonnes, so the tonnages on the page add up exactly. A sliver that rounds to
  nothing is dropped, and its weight stays with the block's other pieces.
- The plan's promise covers only the ground that's been dug, so that like is compared with like.
- The planned lines were drawn for 0.80 g/t. Moving the cut-off judges them afresh, and doesn't
  redraw them.
- Rock in the ground has no crew yet, so only the level filters it.
- Each step in the mill's grade depends on the steps before it. Their total doesn't.

## The rules that it keeps

These are proved for any blocks, cut-off and day. The proofs say nothing of numbers too large for 64
bits, where the code panics.

| Rule | What's proved | In site/src/rules/ |
|-|-|-|
| Every dug tonne goes to exactly one destination. | The totals for the mill and the dump hold just the tonnes and gold that were hauled to each, at any cut-off, and together they're all that was dug. | ledger.stet |
| Metal is conserved when blocks are split. | A block's pieces have all of its tonnes and gold, and no more. | block.stet |
| Average richness is weighted by tonnage. | A total's grade is its gold over its tonnes, to the nearest 0.01 g/t, and no rock has no grade. | rock.stet, ledger.stet |
| Rock that hasn't been dug is never lost. | A block is in the ground until the day that it's dug. Lost ore is just the ore that was hauled to the dump, and unwanted waste just the waste that was hauled to the mill. | block.stet, ledger.stet |
| Blame goes to the right party. | Digging is never blamed for rock that went where it was planned to, nor the plan for rock that didn't. | parcel.stet |
| The explanation leaves nothing over. | Each step from a perfect feed to the real one accounts for all of its change in tonnes and gold. | bridge.stet |
| A chart counts nothing twice. | Each dug piece that passes the other charts' filters belongs to exactly one of a chart's groups. | filter.stet |

These are only tested:

- **The geometry,** which uses floating point: where a line cuts a block, which side of a line
  each piece is on, and that each gets the weight of its own area. Tests use shapes worked out by
  hand, generated outlines, and the areas that the mine's own lines enclose.
- **The filters' choice of rock,** the crew that strayed most, the table and its download.
- **All that the page shows,** including that it takes its averages from the proved function. Page
  tests read back the figures, the areas on the plan and the charts' shapes, and compare them with
  a plain model in site/src/reading.tests. That model starts from the same split blocks.

## The code

In site/src/, rules/ has the accounts and the geometry, made_up/ invents the mine from a fixed seed,
and drawing/ lays out paths and charts. None of those has any state. dashboard.stet holds what the
person has chosen, and views/ draws it.

The page uses Stet's look, data table, zoomable, dialog, tooltips and icons. It leaves out:

- widgets/range_slider, which has two thumbs where the cut-off and the day each need one.
- widgets/tabs, since the plan's two colourings are one picture and not two panels.
- extra/data_table for the grade's waterfall and a block's pieces, whose few rows are parts of a
  drawing and have a fixed order.
