.cutoff { gap: 0.35rem; }
.plot { position: relative; }
.plot svg { display: block; width: 100%; }

.band { fill: var(--fate); }
.rule { stroke: var(--border); }
.axis { stroke: var(--card); }
text { fill: var(--muted-foreground); font-size: 11px; font-variant-numeric: tabular-nums; }
.tonnage { text-anchor: end; }
.caption { fill: var(--foreground); font-size: 12px; }
.tick, .caption { text-anchor: middle; }

.marker { stroke: var(--foreground); stroke-width: 2; }
.knob { fill: var(--card); stroke: var(--foreground); stroke-width: 2; }
.grip rect { fill: var(--foreground); }
.grip text { fill: var(--card); font-size: 12.5px; font-weight: 600; text-anchor: middle; }
.plot:has(.slider:focus-visible) .grip rect { stroke: var(--ring); stroke-width: 3; }

/* The plot runs from 48 to 448 of the picture's 460 units, and the slider is half a thumb longer at each end. */
.slider {
  --thumb: 2rem;
  position: absolute;
  inset: 0 auto 0 calc(100% * 48 / 460 - var(--thumb) / 2);
  width: calc(100% * 400 / 460 + var(--thumb));
  max-width: none;
  height: 100%;
  margin: 0;
  padding: 0;
  border: 0;
  appearance: none;
  opacity: 0;
  cursor: ew-resize;
  touch-action: pan-y;
}

.slider::-webkit-slider-thumb { width: var(--thumb); height: 12rem; border: 0; appearance: none; }
.slider::-moz-range-thumb { width: var(--thumb); height: 12rem; border: 0; }

.blame { margin: 0; font-size: 0.8125rem; }

@container (width < 24rem) {
  .cutoff > header { flex-wrap: nowrap; gap: 0; }
  text { font-size: 12px; }
  .caption, .grip text { font-size: 14px; }
}
