.plot { padding: 0.5rem 0.75rem 1.4rem 2.25rem; user-select: none; }
svg { overflow: visible; }
.plot > svg { display: block; width: 100%; height: 10rem; touch-action: pan-y; }
.data :global(path) { vector-effect: non-scaling-stroke; }
.grid { stroke: var(--border); }
.cursor { stroke: var(--foreground); stroke-width: 1.5; }
text { fill: var(--muted-foreground); font-size: 0.72rem; }
.level { text-anchor: end; }
.date { text-anchor: middle; }
