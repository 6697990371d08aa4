.pieces { --background: var(--card); --row-background: var(--card); font-size: 0.875rem; }
.fate { display: inline-flex; align-items: center; gap: 0.45rem; }

/* The margin leaves room for the outline when the focus comes back to a name. */
button.link { white-space: nowrap; scroll-margin-block: 6px; }

/* On a phone, this leaves room for all of the tonnes before the table has to be scrolled. */
@container (width < 24rem) {
  .fate { width: 6.6rem; line-height: 1.15; white-space: normal; }
}
