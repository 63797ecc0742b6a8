.body { display: flex; flex-wrap: wrap; gap: 0.75rem 1rem; }
.totals { display: flex; flex: 1 1 10rem; flex-wrap: wrap; gap: 0.75rem 1rem; align-content: start; }
.totals > div { flex: 1 0 auto; min-width: 5rem; }
dt, dd { margin: 0; color: var(--muted-foreground); font-size: 0.8rem; font-weight: 400; }
dd b { color: var(--tone); font: 600 2.1rem / 1.1 var(--font-math); }

.chart { flex: 999 1 20rem; min-width: 0; }
.working { margin-left: 0.6rem; color: var(--muted-foreground); font: 400 0.8rem / 1 var(--font-sans); }
.skeleton { height: 14.5rem; }
.area { fill: var(--open); opacity: 0.12; }
.proved-line { fill: none; stroke: var(--open); stroke-width: 2.25; stroke-linejoin: round; }
.tentative-line { fill: none; stroke: var(--tentative); stroke-width: 1.5; stroke-dasharray: 4 3; }
input { display: block; width: calc(100% - 2rem); margin: 0 0.25rem 0 1.75rem; }

.legend { display: flex; flex-wrap: wrap; gap: 0 1rem; padding-left: 1.75rem; color: var(--muted-foreground); font-size: 0.8rem; }
.key::before { content: ""; display: inline-block; width: 1.2rem; margin: 0 0.4rem 0.2rem 0; border-top: 2px solid var(--open); }
.dashed::before { border-top: 2px dashed var(--tentative); }
.hint { margin-left: auto; }

/* This floats, so that the slider doesn't move while it's being dragged. */
.past {
  position: fixed;
  z-index: 5;
  inset: 0.6rem 0 auto;
  width: fit-content;
  margin: auto;
  padding: 0.5rem 0.6rem 0.5rem 1rem;
  border: 1px solid var(--open);
  border-radius: 0.75rem;
  background: var(--sheet);
  box-shadow: 0 4px 18px #0003;
}
