.timeline { display: flex; flex: 1 1 20rem; align-items: center; gap: 0.75rem; max-width: 26rem; margin-left: auto; }
button { flex: none; width: 5.6rem; }
.slider { flex: 1; min-width: 0; }
.day { flex: none; width: 6.4rem; font-size: 0.875rem; font-weight: 600; }

@media (width < 68rem) {
  .timeline { grid-area: timeline; max-width: none; margin-left: 0; }
}
