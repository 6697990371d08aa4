.guide { width: min(38rem, 100vw - 1.5rem); max-width: none; }
h2 { outline: none; font-family: var(--font-heading); font-size: 1.4rem; }
p { margin: 0 0 0.75rem; color: var(--foreground); }
footer { display: flex; justify-content: end; }

.fates {
  display: grid;
  grid-template: 1.7rem 3.6rem 3.6rem 1.7rem / repeat(4, minmax(0, 1fr));
  margin: 1rem 0;
  font-size: 0.8125rem;
}

.cell { display: grid; place-items: center; margin: 1px; padding: 0.3rem; background: var(--fate); line-height: 1.15; text-align: center; }
.cell.fate-lost_by_digging, .cell.fate-waste_by_digging { color: light-dark(#fff, #111); font-weight: 600; }
.cell.fate-lost_by_plan { color: #111; font-weight: 600; }
.cell.fate-waste_by_plan { font-weight: 600; }

@media print, (forced-colors: active) {
  .cell.fate-lost_by_digging { color: #000; }
}

.ring { z-index: 1; display: flex; justify-content: center; padding: 0.15rem; border: 2px solid var(--foreground); }
.planned { grid-area: 1 / 1 / 4 / 3; border-style: dashed; border-radius: 0.5rem 0.5rem 0 0; }
.dug { grid-area: 2 / 2 / 5 / 4; align-items: end; border-radius: 0 0 0.5rem 0.5rem; }
