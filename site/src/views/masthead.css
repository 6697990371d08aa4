.masthead, .subject { display: flex; flex-wrap: wrap; align-items: center; gap: 0.5rem 1rem; }
.masthead { padding-block: 0.7rem; }
.masthead > :global(.timeline) { flex: 1 1 20rem; max-width: 26rem; margin-left: auto; }

h1 { display: flex; align-items: center; gap: 0.5rem; margin: 0; font-size: 1.35rem; }
h1 :global(svg) { color: var(--primary-text); }

.active-filters { display: flex; flex-wrap: wrap; gap: 0.35rem; }
.active-filters p { margin: 0; color: var(--muted-foreground); font-size: 0.875rem; }
.active-filters button:not(.ghost) { border-radius: 1rem; }

/* The filters and the day apply to the whole page, so they stay in sight where there's room. */
@media (width >= 68rem) {
  .masthead { position: sticky; top: 0; z-index: 5; background: var(--paper); }
  html { --masthead-room: 4rem; scroll-padding-top: var(--masthead-room); }
}

/* At these widths, the filters can give the masthead a second row. */
@media (68rem <= width < 80rem) {
  html:has(.active-filters button) { --masthead-room: 6rem; }
}

/* The guide's button has a column to itself, so the filters wrap before they reach it. */
@media (width < 68rem) {
  .masthead {
    display: grid;
    grid-template: "subject guide" "timeline timeline" / minmax(0, 1fr) auto;
    align-items: start;
    column-gap: 0.25rem;
    padding-bottom: 1rem;
  }

  .masthead > :global(.opener) { grid-area: guide; }
  .masthead > :global(.timeline) { grid-area: timeline; max-width: none; margin-left: 0; }
}
