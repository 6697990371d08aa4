.of-gold { --amount-width: 5.2rem; }
.of-dollars { --amount-width: 6.2rem; }

ol { margin: 0; padding: 0; list-style: none; }

li, .scale, .zero {
  display: grid;
  grid-template-columns: 14rem 5.2rem minmax(0, 1fr) var(--amount-width, 4.8rem);
  column-gap: 1rem;
  align-items: center;
  margin: 0;
  padding-inline: 0.5rem;
  font-size: 0.875rem;
  font-variant-numeric: tabular-nums;
}

li { min-height: 2.1rem; }
li:not(.total) .label { padding-left: 0.8rem; }
li.total { border-radius: 0.3rem; background: var(--secondary); font-weight: 600; }
.tonnes, .amount { text-align: right; white-space: nowrap; }
li:not(.total) .tonnes { color: var(--muted-foreground); }

.track { position: relative; align-self: stretch; }

/* Each step is an arrow that points the way that the grade, the gold or the dollars moved. */
.track i {
  --point: min(0.45rem, 100%);
  position: absolute;
  inset-block: 0.4rem;
  min-width: 2px;
  background: var(--step);
  clip-path: polygon(0 0, calc(100% - var(--point)) 0, 100% 50%, calc(100% - var(--point)) 100%, 0 100%);
}

.track i.falls { scale: -1 1; }
.total .track i { inset-block: 0; translate: -1px; background: var(--foreground); clip-path: none; }

/* Where a feed earns less than nothing, the scale is shaded up to a line at zero. */
.below-zero { position: absolute; inset: 0 auto 0 0; border-right: 1px solid var(--muted-foreground); background: color-mix(in srgb, var(--destructive) 10%, transparent); }
.total.in-the-red .track i { background: var(--destructive); }
.total.in-the-red .amount { color: var(--destructive); }
.zero { margin-bottom: -0.6rem; color: var(--muted-foreground); font-size: 0.72rem; }
.zero span { position: relative; grid-column: 3; height: 1lh; }
.zero b { position: absolute; translate: -50%; }

.stage-ore_outside_plan { --step: var(--lost-by-plan); }
.stage-waste_inside_plan { --step: var(--waste-by-plan); }
.stage-ore_missed { --step: var(--lost-by-digging); }
.stage-waste_taken { --step: var(--waste-by-digging); }
.stage-ore_rescued, .stage-waste_avoided { --step: var(--input); }

.scale { margin-top: -0.4rem; color: var(--muted-foreground); font-size: 0.72rem; }
.scale span { grid-area: 1 / 3; }
.scale span:last-child { text-align: right; }

.note { margin: 0; color: var(--muted-foreground); font-size: 0.8125rem; }

/* Sums of money are long, so they're centred on the scale's ends, where they can't meet. */
@container (width >= 37rem) {
  .of-dollars .scale span:first-child { justify-self: start; translate: -50%; }
  .of-dollars .scale span:last-child { justify-self: end; translate: 50%; }
}

@container (width < 37rem) {
  li { grid-template-columns: minmax(0, 1fr) auto calc(var(--amount-width, 4.8rem) - 0.6rem); column-gap: 0.5rem; padding-top: 0.2rem; font-size: 0.8125rem; }
  li:not(.total) .label { padding-left: 0; }
  .track { grid-area: 2 / 1 / 3 / -1; height: 1.1rem; }
  .track i { inset-block: 0.15rem; }
  .zero span { grid-column: 1 / -1; }
  .zero { grid-template-columns: minmax(0, 1fr); }
  .scale { display: flex; justify-content: space-between; }
}
