.summary {
  display: grid;
  grid-template-columns: minmax(0, 1fr) repeat(2, clamp(18rem, 22vw, 21rem));
  align-items: center;
  gap: 1rem;
}

.headline { display: block; }

.headline h2 {
  margin: 0 0 0.3rem;
  font-family: var(--font-heading);
  font-size: clamp(1.5rem, 2.1vw, 2.2rem);
  font-weight: 400;
  line-height: 1.15;
}

.headline b { white-space: nowrap; }
.headline p { min-height: 2lh; margin: 0; color: var(--muted-foreground); font-size: 0.93rem; }

.mistake { gap: 0.25rem; padding-block: 0.65rem; font-size: 0.8125rem; }
.mistake > header { align-items: baseline; gap: 0 0.5rem; }
.cost { margin: 0; color: var(--muted-foreground); }
.cost b { color: var(--foreground); font-variant-numeric: tabular-nums; }
.mistake h3 { margin: 0; font-size: inherit; }
.total { display: flex; align-items: baseline; justify-content: space-between; margin: 0; }
.total b { font-size: 1.6rem; line-height: 1.1; font-variant-numeric: tabular-nums; }
.total span, .mistake li { color: var(--muted-foreground); }

.split-bar { display: flex; height: 0.45rem; border-radius: 1rem; overflow: hidden; background: var(--secondary); }
.split-bar i { background: var(--fate); }

.mistake ul { display: flex; justify-content: space-between; gap: 0.5rem; margin: 0; padding: 0; list-style: none; }
.mistake li { margin: 0; font-size: 0.78rem; }
.mistake li:last-child { text-align: end; }
.mistake li b { color: var(--foreground); }

.money { grid-column: 1 / -1; padding-block: 0.5rem; }
.money > div { display: grid; grid-template-columns: minmax(0, 1fr) 47.4rem; align-items: center; gap: 0.4rem 1.5rem; }
.bill { margin: 0; font-family: var(--font-heading); font-size: 1.15rem; line-height: 1.2; }

@media (width < 80rem) {
  .summary { grid-template-columns: 1fr 1fr; row-gap: 0.6rem; }
  .headline { grid-column: 1 / -1; }
  .headline p { min-height: 0; }
  .money { padding-block: 0.65rem; }
  .money > div { grid-template-columns: minmax(0, 1fr); }
}

@media (width < 42rem) {
  .summary { grid-template-columns: minmax(0, 1fr); }
}
