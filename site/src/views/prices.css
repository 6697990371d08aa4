.prices { display: flex; flex-wrap: wrap; align-items: center; gap: 0.5rem 0.75rem; font-size: 0.8125rem; }

.field { display: grid; grid-template-columns: auto 3.6rem 8.6rem; align-items: center; column-gap: 0.5rem; }
.field label { font-size: inherit; font-weight: 600; white-space: nowrap; }
.field input { width: 100%; padding-inline: 0.5rem; font-variant-numeric: tabular-nums; text-align: right; }
.field small { max-width: 8.6rem; margin: 0; color: var(--muted-foreground); font-size: 0.75rem; line-height: 1.2; }
.field .refused { color: var(--destructive); }

.milling { flex: 1 1 10rem; margin: 0; color: var(--muted-foreground); }
.milling b { color: var(--foreground); }

@container (width < 34rem) {
  .field { flex: 1 1 100%; grid-template-columns: 4.6rem 4rem minmax(0, 1fr); }
}
