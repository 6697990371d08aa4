svg { display: block; width: 100%; max-height: 22rem; margin-block: auto; overflow: visible; }
.ribbon { fill: none; stroke: var(--fate); }
.end rect { fill: var(--foreground); }
.source { text-anchor: end; }
text { fill: var(--muted-foreground); font-size: 12.5px; font-variant-numeric: tabular-nums; }
text.name { fill: var(--foreground); font-size: 14px; font-weight: 600; }
text.nothing { font-size: 15px; text-anchor: middle; }
details { margin: 0; font-size: 0.8125rem; }
ul.key { margin-top: 0.25rem; }
