.charts { gap: 0.3rem; font-size: 0.8125rem; }
.charts > header { align-items: baseline; }
.hint { margin: 0; color: var(--muted-foreground); }

.heads, .bar {
  display: grid;
  grid-template-columns: 6rem 3.6rem 1fr 1fr 3.6rem 3.1rem;
  align-items: center;
  margin-inline: -0.4rem;
  padding: 0 0.4rem;
}

.heads { color: var(--muted-foreground); font-size: 0.72rem; }
.heads h3 { margin: 0; font-size: inherit; letter-spacing: 0.05em; text-transform: uppercase; }
.heads .left { grid-column: 2 / 4; padding-right: 0.4rem; text-align: right; }
.heads .right { grid-column: 4 / 6; padding-left: 0.4rem; }

.bar {
  width: calc(100% + 0.8rem);
  height: 1.5rem;
  min-height: 0;
  gap: 0;
  font-size: inherit;
  font-variant-numeric: tabular-nums;
  white-space: nowrap;
}

.name { text-align: left; }
.lost, .unwanted, .rate { text-align: right; }
.lost, .unwanted { color: var(--muted-foreground); font-size: 0.75rem; }
.bar .rate { font-weight: 600; }

.side { display: flex; align-items: center; height: 100%; }
.side.left { flex-direction: row-reverse; margin: 0 1px 0 0.3rem; box-shadow: 1px 0 var(--input); }
.side.right { margin: 0 0.3rem 0 1px; box-shadow: -1px 0 var(--input); }
.side i { height: 0.85rem; background: var(--fate); }

@media (pointer: coarse) {
  .bar { height: 2.25rem; }
}

@container (width < 24rem) {
  .heads, .bar { grid-template-columns: 5.2rem 3.2rem 1fr 1fr 3.2rem 2.7rem; font-size: 0.72rem; }
  .lost, .unwanted { font-size: inherit; }
}
