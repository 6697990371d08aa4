.inspector {
  display: grid;
  gap: 0.5rem;
  padding: 0.5rem 0.85rem 0.7rem;
  border: 1px solid var(--border);
  border-radius: 0.6rem;
  background: var(--popover);
  box-shadow: 0 8px 28px #0003;
  font-size: 0.8125rem;
}

.inspector:focus-visible { outline: 2px solid var(--ring); outline-offset: -2px; }

header { display: flex; align-items: center; justify-content: space-between; }
header small { margin: 0 0.5rem 0 auto; color: var(--muted-foreground); font-size: 0.72rem; }
header button { margin-right: -0.4rem; }
h3 { margin: 0; font-family: var(--font-heading); font-size: 1.1rem; }

.overview { display: flex; align-items: center; gap: 1rem; }
.facts { display: grid; flex: none; color: var(--muted-foreground); }
.facts b { color: var(--foreground); font-size: 1.4rem; }

.close-up { flex: 0 1 9rem; min-width: 0; border: 1px solid var(--border); border-radius: 0.4rem; }
.piece { fill: var(--fate); }
.undug { fill: url(#hatch); }
.line { fill: none; stroke: var(--foreground); stroke-width: 0.09; stroke-linejoin: round; }
.planned-line { stroke-dasharray: 0.35 0.25; }

ul { margin: 0; padding: 0; list-style: none; }
li { display: grid; grid-template-columns: 1fr 2.8rem 4.6rem; margin: 0; padding-block: 0.1rem; text-align: right; font-variant-numeric: tabular-nums; }
.what { display: flex; align-items: center; gap: 0.4rem; text-align: left; }
.stake { grid-column: 1 / -1; margin: 0 0 0 calc(0.8em + 0.4rem); color: var(--muted-foreground); font-size: inherit; line-height: 1.2; text-align: left; }
.stake b { color: var(--foreground); }
.whole { margin-top: 0.2rem; border-top: 1px solid var(--border); font-weight: 600; }

/* Over a small plan, a smaller picture keeps the pieces and their costs off the zoom buttons. */
@container (36rem <= width < 47rem) {
  .close-up { flex-basis: 6rem; }
}
