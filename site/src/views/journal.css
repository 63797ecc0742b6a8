.journal { display: grid; align-content: start; padding-inline: 0.4rem; }
input { width: 100%; margin-bottom: 1rem; border-color: var(--border); background-color: transparent; }

/* The days hang from a thread. */
.day { position: relative; min-width: 0; padding: 0 0 1rem 1rem; border-left: 2px solid var(--border); }
.day::before {
  content: "";
  position: absolute;
  top: 0;
  left: -6px;
  width: 10px;
  height: 10px;
  border: 2px solid var(--settled);
  border-radius: 50%;
  background: var(--paper);
}
h3 {
  margin-bottom: 0.35rem;
  color: var(--muted-foreground);
  font: 600 0.72rem / 10px var(--font-sans);
  letter-spacing: 0.06em;
  text-transform: uppercase;
}

.entry {
  display: grid;
  grid-template-columns: minmax(1.9rem, auto) minmax(0, 1fr) auto;
  gap: 0.1rem 0.4rem;
  align-items: baseline;
  width: 100%;
  padding: 0.35rem 0.4rem;
  border-radius: var(--radius);
  text-align: start;
}
.entry-number { color: var(--muted-foreground); font-size: 0.8rem; }
.note, .reason { grid-column: 2 / -1; }
.retracted > .result { color: var(--muted-foreground); text-decoration: line-through; }
.entry:hover { background: var(--sheet); }
.revision { color: var(--muted-foreground); }

.news { margin: 0.15rem 0.4rem 0.25rem 2.7rem; }
.reason { margin: 0.15rem 0; font-size: 0.9rem; }
