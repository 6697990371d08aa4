# Reviews

## 2027-01-09, of 11de822

No wrong figure was found. There are three small bugs, in the layout and the controls. All of this
was in Chromium, with its imitation of touch.

### Bugs, worst first

1. **"How to read this" covers part of "Clear filters", and takes its clicks.**
   - Input: in a window 776 px wide, open `/?level=410&shift=evening&excavator=wombat`, and click
     the middle of "Clear filters".
   - Right: the filters are cleared, and both labels can be read, as at other widths.
   - Seen: the labels are printed over each other, the guide opens, and the filters stay. With these
     filters the buttons overlap at about 680 to 712 px and 776 to 824 px. They do with just
     `/?level=410` at 448 to 480 px, and with `/?level=410&shift=night` at 560 to 592 px.
2. **In a low window, a block's name doesn't bring its block into sight.**
   - Input: on a phone held sideways, 932 × 430, open `/` and tap 400-E9, the table's third row.
   - Right: the outlined block is in the window. The table says "Press a block's name to find it on
     the plan."
   - Seen: the close-up shows, but the block is 43 px below the window, so no block in sight is
     marked. That's so for 5 of the first 30 rows, and for 400-E9 at 844 × 390 too. The arrow keys
     can also walk out of the window: at 1024 × 600, open `/?level=420`, press 420-F10, and then
     Down six times.
3. **Scrolling from the day's slider stops a replay.**
   - Input: on a phone, 390 × 800, press Replay. On day 2, put a finger on the slider and drag
     upward to scroll to the plan.
   - Right: the replay goes on, as it does when the scroll starts on the headline. README.md says
     that "a scroll by a finger changes nothing".
   - Seen: the page scrolls, the replay stops at day 2, and the button says "Play".

### For the owner to decide

- **Typing a price that's too high leaves a much lower one in force.** Type 301, and the field shows
  301 and its range, while every dollar figure is for $30 a gram. Milling costs $21.60 a tonne where
  it was $72.00, and the page doesn't say which price it's using. README.md has this as a decision.
- **A pinch on the cut-off chart moves the cut-off, and doesn't zoom.** At 390 × 800, on a fresh load
  of `/?cutoff=95`, spreading two fingers on the chart left it at 0.68 g/t, where the first finger
  landed. The day's slider does the same. README.md promises only that a scroll leaves them alone.
- **A cut-off that's written in the address as the page shows it is ignored.** `/?cutoff=0.95` gives
  the figures for 0.80 g/t with no message, and the address still says 0.95. It has to be `95`.
- **The page is too wide for 320 px,** where "End of day 15" sticks out by 37 px. README.md promises
  only 360.

### What was tried

- Every piece of all 1,336 blocks was measured again from the lines, by separate code. Each is
  within a tonne of its area's weight, and each block's pieces add up to it.
- 900 random changes of the filters, the crew, the day, the cut-off, the prices and the waterfall's
  measure, with reloads among them, in the built page. After each, the summary, the bars, the
  waterfall, the flow, the crews, the levels' rows and the table's first tonnages matched a separate
  model in whole numbers. So did the download, at every 30th step.
- That model was searched, over every filter, day and cut-off, for a tie for the crew that strayed
  most, and for a level's share that rounds to 0.0% or 100.0% when it isn't. There are none.
- Odd addresses and entries in the fields, Back and reload, sorting each column three times, paging,
  pausing and resuming a replay, Escape in the guide over a close-up, and dark mode.
- Eleven addresses at 29 widths from 320 to 1920 px, for text that overlaps or leaves its panel.
