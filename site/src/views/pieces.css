.pieces { --background: var(--card); --row-background: var(--card); font-size: 0.875rem; }
.fate { display: inline-flex; align-items: center; gap: 0.45rem; }
button.link { white-space: nowrap; }
