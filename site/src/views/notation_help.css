.samples { display: grid; gap: 0.15rem; }
.samples > * { display: grid; justify-content: start; gap: 0; padding: 0.25rem 0.4rem; border-radius: var(--radius); text-align: start; }
.samples button:hover { background: var(--paper); }
.math { font-size: 1rem; }
