.case-sheet { display: grid; align-content: start; gap: 1.25rem; width: min(38rem, 100vw); max-width: none; }
.verdict {
  display: grid;
  justify-items: center;
  gap: 0.4rem;
  padding: 1rem;
  border-radius: 0.75rem;
  background: var(--paper);
}
.verdict .math { font-size: 1.9rem; }
.verdict :global(.number-line) { width: 20rem; }
.verdict :global(.in-words) { display: none; }
section { display: grid; gap: 0.5rem; }
h3 { font-size: 0.95rem; }
