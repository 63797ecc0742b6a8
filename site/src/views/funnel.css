.fill { fill: var(--tone); opacity: 0.14; }
.edge { fill: none; stroke: var(--tone); stroke-width: 2; }
.settled .edge { stroke-width: 3.5; }
