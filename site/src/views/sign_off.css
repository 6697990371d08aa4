.sign-off.single { align-self: start; }

ol { display: grid; gap: 0.8rem; margin: 0; padding: 0; list-style: none; }
ol li, li p { margin: 0; }
ol li { display: grid; gap: 0.2rem; font-variant-numeric: tabular-nums; white-space: nowrap; }

.whole { display: flex; align-items: baseline; gap: 0.6rem; font-size: 0.875rem; }
.whole > span, .parts { color: var(--muted-foreground); }
.whole b, .parts b { color: var(--foreground); font-weight: 600; }
.share { margin-left: auto; }

.ore-bar { display: flex; height: 0.45rem; border-radius: 1rem; overflow: hidden; }
.ore-bar i { background: var(--fate); }

.parts { display: flex; flex-wrap: wrap; justify-content: space-between; gap: 0 0.5rem; font-size: 0.78rem; }

.key { display: grid; grid-template-columns: auto auto; gap: 0.25rem 1.5rem; margin-top: auto; padding-top: 0.2rem; }

@container (width >= 36rem) {
  .key { display: flex; }
}
