# Reviews

## 2027-01-09, of 11de822

No wrong figure was found. There are three small bugs, in the layout and the controls. All of this
was in Chromium, with its imitation of touch.

### Bugs, worst first

1. **"How to read this" covers part of "Clear filters", and takes its clicks.**
   - Input: in a window 776 px wide, open `/?level=410&shift=evening&excavator=wombat`, and click
     the middle of "Clear filters".
   - Right: the filters are cleared, and both labels can be read, as at other widths.
   - Seen: the labels are printed over each other, the guide opens, and the filters stay. With these
     filters the buttons overlap at about 680 to 712 px and 776 to 824 px. They do with just
     `/?level=410` at 448 to 480 px, and with `/?level=410&shift=night` at 560 to 592 px.
2. **In a low window, a block's name doesn't bring its block into sight.**
   - Input: on a phone held sideways, 932 × 430, open `/` and tap 400-E9, the table's third row.
   - Right: the outlined block is in the window. The table says "Press a block's name to find it on
     the plan."
   - Seen: the close-up shows, but the block is 43 px below the window, so no block in sight is
     marked. That's so for 5 of the first 30 rows, and for 400-E9 at 844 × 390 too. The arrow keys
     can also walk out of the window: at 1024 × 600, open `/?level=420`, press 420-F10, and then
     Down six times.
3. **Scrolling from the day's slider stops a replay.**
   - Input: on a phone, 390 × 800, press Replay. On day 2, put a finger on the slider and drag
     upward to scroll to the plan.
   - Right: the replay goes on, as it does when the scroll starts on the headline. README.md says
     that "a scroll by a finger changes nothing".
   - Seen: the page scrolls, the replay stops at day 2, and the button says "Play".

### For the owner to decide

- **Typing a price that's too high leaves a much lower one in force.** Type 301, and the field shows
  301 and its range, while every dollar figure is for $30 a gram. Milling costs $21.60 a tonne where
  it was $72.00, and the page doesn't say which price it's using. README.md has this as a decision.
- **A pinch on the cut-off chart moves the cut-off, and doesn't zoom.** At 390 × 800, on a fresh load
  of `/?cutoff=95`, spreading two fingers on the chart left it at 0.68 g/t, where the first finger
  landed. The day's slider does the same. README.md promises only that a scroll leaves them alone.
- **A cut-off that's written in the address as the page shows it is ignored.** `/?cutoff=0.95` gives
  the figures for 0.80 g/t with no message, and the address still says 0.95. It has to be `95`.
- **The page is too wide for 320 px,** where "End of day 15" sticks out by 37 px. README.md promises
  only 360.

### What was tried

- Every piece of all 1,336 blocks was measured again from the lines, by separate code. Each is
  within a tonne of its area's weight, and each block's pieces add up to it.
- 900 random changes of the filters, the crew, the day, the cut-off, the prices and the waterfall's
  measure, with reloads among them, in the built page. After each, the summary, the bars, the
  waterfall, the flow, the crews, the levels' rows and the table's first tonnages matched a separate
  model in whole numbers. So did the download, at every 30th step.
- That model was searched, over every filter, day and cut-off, for a tie for the crew that strayed
  most, and for a level's share that rounds to 0.0% or 100.0% when it isn't. There are none.
- Odd addresses and entries in the fields, Back and reload, sorting each column three times, paging,
  pausing and resuming a replay, Escape in the guide over a close-up, and dark mode.
- Eleven addresses at 29 widths from 320 to 1920 px, for text that overlaps or leaves its panel.

## 2027-01-09, of 1104106

A second look at the same code, where the first didn't go. There are two small bugs, and one of them
shows a wrong figure. All of this was in Chromium, with its imitations of touch and high contrast.
The three bugs above weren't tried again, and no code has changed since they were found.

### Bugs, worst first

1. **A ribbon's tooltip keeps an earlier day's tonnes during a replay, and after it.**
   - Input: at 1440 × 900, open `/` and scroll to "Where every tonne went". Press Replay, and about
     a second later rest the mouse on the wide ribbon from Waste to Dump, until the replay ends.
   - Right: "Waste dumped: 587,164 t", or no tooltip. The page says "End of day 15", and that's the
     ribbon's figure for that day.
   - Seen: "Waste dumped: 108,682 t", the figure when the tooltip opened, beside a dump of
     610,842 t. It stays as the mouse moves within the ribbon, and is put right only by leaving the
     ribbon and coming back.
2. **In high contrast, the plan has no key, most bars vanish, and the chosen bar can't be read.**
   - Input: with a dark high-contrast theme (`forced-colors: active`), open `/?shift=night`.
   - Right: the legend says which of the plan's colours is which, and every label can be read.
   - Seen: the plan keeps its colours, but every swatch in the legend is blank, so nothing says which
     rock was lost and which was waste. The bars of the cards, the waterfall, the crews and the levels'
     ore are gone, as are the charts' but for the chosen one. That one's "Night shift" and "6.6%"
     are black on dark grey.

### For the owner to decide

- **A printed page has no bars, and its legends are blank,** with background graphics off, as they
  are by default. Print `/?level=390`: the figures and the coloured plan are there, with no key to
  the colours. Nothing promises printing, but a level's sign-off may well be printed.
- **The waterfall's gold doesn't always add up as it's printed.** At `/`, press Gold. The steps
  from the plan's promise are 396.82 − 8.98 + 9.01 + 9.71 − 2.50, which is 404.06 kg, and the mill
  got 404.05 kg. Each is rounded rightly by itself, but neither the page nor README.md warns of it.
- **Taking hold of the cut-off's handle can move it before any drag.** At 1440 px and `/?cutoff=40`,
  pressing the middle of "‹ 0.40 g/t ›" gives 0.51, and at 1.40 it gives 1.32. At 0.80, pressing
  near the handle's ends, where its arrows are, gives 0.71 or 0.89.
- **Four buttons drop the keyboard's focus when they're pressed:** "Clear filters", a filter's own
  button in the masthead, the headline's crew, and "Use the plan's 0.80". Nothing then has the
  focus, though Tab goes on from the same place. README.md promises to keep it only for the close-up
  and the list of crews.

### What was tried

- The plan as it's drawn: at 32,578 random points over four addresses, the colour agreed with the
  drawn lines and the block's grade. Pointing at each block gave its own name.
- The cut-off chart's four bands against the cards, at all 101 cut-offs for three addresses, and a
  click at each of its ticks at five widths.
- The table sorted by each column, alone and with a second. Each time, the download matched all 452
  rows on its pages, cell for cell and in order, and no row was repeated.
- Walking round the pit's edge with the arrow keys, at four widths and three zooms. The close-up and
  the zoom buttons never hid the picked block. Also a double click and a drag on the plan.
- Whether a pressed bar or crew stays under the pointer for a second press, in eleven windows. It does.
- Sideways, slanting and upward swipes on the cut-off, leaving the page and coming back, and the
  sliders on a processor slowed six times, where a change of day took at most 0.7 s.
- 1,200 random presses and keys at three sizes, with no panic and no error in the console.
