.number-line { display: block; width: 15rem; max-width: 100%; }
text { font-size: 8.5px; font-weight: 600; text-anchor: middle; }
.excluded circle { fill: var(--muted-foreground); opacity: 0.5; }
.possible circle, .more { fill: var(--tone); }
.possible text { fill: var(--sheet); }
.tentatively_excluded circle { fill: none; stroke: var(--tentative); stroke-dasharray: 2 1.5; }
.tentatively_excluded text { fill: var(--tentative); }
.in-words { font-size: 0.85rem; white-space: nowrap; }
