.bench { --line: calc(var(--line-width) * var(--thinning)); position: relative; margin: 0; }
.bench svg { display: block; width: 100%; cursor: pointer; }

figcaption {
  position: absolute;
  font-size: 0.8125rem;
  font-weight: 600;
  pointer-events: none;
}

figcaption small { display: block; width: fit-content; background: var(--card); font-size: inherit; font-weight: 400; }

/* This shows through wherever the filter has left a block out. */
.floor { fill: var(--card); stroke: var(--border); stroke-width: 0.2; }
.rock { fill: var(--fate); }
.rock.fate-not_dug { fill: url(#hatch); }
.hatch-ground { fill: var(--card); }
.hatching { fill: var(--hatching); }
.grid, .planned, .surveyed { fill: none; stroke-linejoin: round; }
.grid { stroke: var(--card); stroke-opacity: 0.55; stroke-width: calc(var(--line) / 2); }
.planned { stroke: var(--foreground); stroke-width: var(--line); stroke-dasharray: 1.2 0.8; }
.surveyed { stroke: var(--foreground); stroke-width: var(--line); }
.pointed, .picked { fill: none; stroke: var(--foreground); stroke-linejoin: round; }
.pointed { stroke-width: var(--line); }
.picked { stroke-width: calc(2.5 * var(--line)); }

/* This marks the block that Enter would pick. */
.entry { fill: none; stroke: var(--foreground); stroke-width: calc(1.5 * var(--line)); visibility: hidden; }
.bench svg:focus-visible .entry { visibility: visible; }
.bench svg:focus-visible { outline-offset: -2px; }
.bench svg:focus:not(:focus-visible) { outline: none; }

@container (width < 47rem) {
  .bench { padding-top: 0.9rem; }
  figcaption { top: 0; display: flex; gap: 0.4rem; font-size: 0.75rem; }
}
