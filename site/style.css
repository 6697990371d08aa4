@import "stet/look";

@palette { color: #b4530a; gray: warm; buttons: ink }

:root {
  --font-size: 15px;
  --font-heading: "Iowan Old Style", Charter, Georgia, "Liberation Serif", serif;
  --paper: light-dark(#f5f1ea, #121110);
  --hatching: light-dark(#bdb5a7, #55504a);

  /* Lost ore is warm and unwanted waste is cool. The plan's share is the softer, and the digging's the stronger. */
  --lost-by-plan: light-dark(#f6c453, #b98d2c);
  --lost-by-digging: light-dark(#dd4a12, #ff6b35);
  --waste-by-plan: light-dark(#93c6ec, #3a6d99);
  --waste-by-digging: light-dark(#1f5cc4, #62b8ff);
}

.fate-lost_by_plan { --fate: var(--lost-by-plan); }
.fate-lost_by_digging { --fate: var(--lost-by-digging); }
.fate-waste_by_plan { --fate: var(--waste-by-plan); }
.fate-waste_by_digging { --fate: var(--waste-by-digging); }
.fate-ore_milled, .fate-ore_rescued { --fate: light-dark(#c4bba9, #5b554b); }
.fate-waste_dumped, .fate-waste_avoided { --fate: light-dark(#eee9e0, #2b2825); }
.fate-not_dug { --fate: repeating-linear-gradient(135deg, var(--hatching) 0 1px, transparent 1px 4px); }

.shade-0 { --fate: light-dark(#eee9e0, #2b2825); }
.shade-1 { --fate: light-dark(#d5e3c3, #2c4034); }
.shade-2 { --fate: light-dark(#a5cf9f, #2c5c44); }
.shade-3 { --fate: light-dark(#6cb787, #2e7d57); }
.shade-4 { --fate: light-dark(#359674, #45a56e); }
.shade-5 { --fate: light-dark(#116b5c, #8fd694); }

html, body { background: var(--paper); }

.page {
  max-width: 96rem;
  margin-inline: auto;
  padding: 0 clamp(0.75rem, 2vw, 1.75rem) 2rem;
}

.page main { display: grid; grid-template-columns: minmax(0, 1fr); gap: 1rem; }

.workbench { display: grid; grid-template-columns: minmax(0, 1fr) clamp(25rem, 32vw, 30rem); gap: 1rem; }

.controls { display: grid; grid-template-columns: minmax(0, 1fr); gap: 1rem; }

.panel {
  display: flex;
  flex-direction: column;
  gap: 0.6rem;
  container-type: inline-size;
  padding: 0.9rem 1.1rem;
  border: 1px solid var(--border);
  border-radius: 0.75rem;
  background: var(--card);
}

.panel > header {
  display: flex;
  flex-wrap: wrap;
  align-items: start;
  justify-content: space-between;
  gap: 0.5rem 1rem;
}

.panel hgroup { display: block; flex: 1 1 12rem; }
.panel h2 { margin: 0; font-family: var(--font-heading); font-size: 1.15rem; }
.panel hgroup p { margin: 0; color: var(--muted-foreground); font-size: 0.8125rem; }

/* A chart's bar and a crew are each a row that filters the page. One that matches the filter is marked. */
.filter-row { border-radius: 0.3rem; cursor: pointer; }
.filter-row:hover, .filter-row.marked { background: var(--secondary); }
.filter-row.marked { box-shadow: inset 0 0 0 1.5px var(--foreground); }

/* A faded bar isn't in the plan's colours, so on paper and in high contrast the ring has to do. */
@media screen and (forced-colors: none) {
  .filter-rows:has(.marked) .filter-row:not(.marked) .fades { opacity: 0.35; }
}

@media (forced-colors: active) {
  .filter-row.marked {
    --muted-foreground: CanvasText;
    forced-color-adjust: none;
    background: Canvas;
    color: CanvasText;
    box-shadow: inset 0 0 0 3px Highlight;
  }
}

/* A key says what the colours mean. It's a list of swatches with labels, or a line with just one. */
.key { margin: 0; padding: 0; font-size: 0.8125rem; list-style: none; }
.key li, p.key { display: flex; align-items: center; gap: 0.45rem; margin: 0; }

.swatch {
  display: inline-block;
  flex: none;
  width: 0.8em;
  height: 0.8em;
  border-radius: 2px;
  background: var(--fate);
  box-shadow: inset 0 0 0 1px light-dark(#00000018, #ffffff20);
}

/* Like the plan, a swatch or a bar keeps its colour on paper and in high contrast. So does what's in it. */
.keeps-colour { print-color-adjust: exact; forced-color-adjust: none; }

@media (forced-colors: active) {
  .swatch { outline: 1px solid CanvasText; }
}

/* On paper, a legend stays with its plan. A chart that's split would also be printed over the next. */
.panel:not(.pieces) { break-inside: avoid; }

/* Below this width, the crews need all of it to keep each crew on one line. */
@media (width < 78rem) {
  .workbench.roomy { grid-template-columns: minmax(0, 1fr); }
}

@media (width < 68rem) {
  .workbench { grid-template-columns: minmax(0, 1fr); }
  .controls { grid-template-columns: repeat(auto-fit, minmax(min(22rem, 100%), 1fr)); }
}

@media (width < 30rem) {
  .panel { padding-inline: 0.75rem; }
}
