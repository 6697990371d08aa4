.benches {
  --line-width: 0.32;
  display: grid;
  width: 100cqw;
  grid-template-columns: 1fr 1fr;
  background: var(--card);
}

.benches.single { grid-template-columns: 1fr; --line-width: 0.2; }

.pit { position: relative; margin-block: auto; }
.over { position: absolute; top: 1.5rem; left: 0; width: min(21.5rem, 50%); }
.over.right { right: 0; left: auto; }

/* A low window may have scrolled down to the block, so the close-up follows, as far as the zoom buttons. */
@media (height < 50rem) {
  .over { bottom: 3rem; pointer-events: none; }
  .over > :global(aside) { position: sticky; top: var(--masthead-room, 0.5rem); pointer-events: auto; }
}

.framed { position: relative; }
.level-ring { display: none; position: absolute; inset: 0; border: 2px solid var(--ring); pointer-events: none; }
.pit:has(.benches :global(:focus-visible)) .level-ring { display: block; }

.focus-tag {
  position: absolute;
  padding: 0 0.5rem;
  background: var(--foreground);
  color: var(--card);
  font-size: 0.8125rem;
  font-weight: 600;
}

.legend {
  display: grid;
  grid-auto-flow: column;
  grid-template-rows: auto auto;
  justify-content: space-between;
  gap: 0.25rem 1rem;
}

.left-out { --fate: var(--card); box-shadow: inset 0 0 0 1px var(--input); }
.line-key { width: 1.25rem; border-top: 2px solid var(--foreground); }
.line-key.planned { border-top-style: dashed; }

@container (width < 47rem) {
  .legend { grid-template-rows: repeat(3, auto); }

  /* This leaves the zoom buttons a strip of their own. */
  .benches { padding-bottom: 2.75rem; }
}

@container (width < 36rem) {
  .benches.single { --line-width: 0.35; }
  .over { position: static; width: auto; margin-top: 0.5rem; }
  .legend { grid-template-rows: repeat(6, auto); column-gap: 0.5rem; justify-content: stretch; }
}
