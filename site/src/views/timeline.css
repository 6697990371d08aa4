.timeline { display: flex; align-items: center; gap: 0.75rem; }
button { flex: none; width: 5.6rem; }
.slider { flex: 1; min-width: 0; }
.day { flex: none; width: 6.4rem; font-size: 0.875rem; font-weight: 600; }
