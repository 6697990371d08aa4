ol { display: grid; gap: 2px; margin: 0; padding: 0; list-style: none; }
li { margin: 0; }

.heads, .crew {
  display: grid;
  grid-template: "name cost saved net track" / 12rem 6rem 6rem 6rem minmax(0, 1fr);
  align-items: center;
  gap: 0 1rem;
  padding: 0 0.5rem;
  font-variant-numeric: tabular-nums;
  white-space: nowrap;
}

.heads { padding-bottom: 0.2rem; color: var(--muted-foreground); font-size: 0.72rem; }

.crew { width: 100%; height: auto; min-height: 1.8rem; font-size: 0.875rem; }

.name { grid-area: name; text-align: left; }
.cost { grid-area: cost; }
.saved { grid-area: saved; }
.net { grid-area: net; }
.cost, .saved, .net { text-align: right; }
.cost, .saved { color: var(--muted-foreground); }
.crew .net { font-weight: 600; }

/* Orange and blue already mean lost ore and milled waste, and a net cost is made of both. */
.track { position: relative; grid-area: track; align-self: stretch; }
.track::before { content: ""; position: absolute; inset: -1px auto -1px var(--zero); border-left: 1px solid var(--input); }
.track i { position: absolute; inset-block: calc(50% - 0.45rem); background: light-dark(#5c5346, #b9ae9c); }
.track i.gain { background: light-dark(#359674, #45a56e); }

@media (pointer: coarse) {
  .crew { min-height: 2.25rem; }
}

/* A crew's name goes above its three figures, and its bar below them. */
@container (width < 44rem) {
  .heads, .crew { grid-template: "name name name" "cost saved net" "track track track" / 1fr 1fr 1fr; column-gap: 0.5rem; }
  .heads .name { display: none; }
  .crew { padding-block: 0.3rem 0.4rem; font-size: 0.8125rem; }
  .crew .name { font-weight: 600; }
  .cost { text-align: left; }
  .saved { text-align: center; }
  .track { height: 0.6rem; margin-top: 0.15rem; }
  .track i { inset-block: 0; }
}
