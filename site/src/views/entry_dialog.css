.entry-dialog { display: grid; gap: 0.9rem; width: min(34rem, 100vw - 1.5rem); }
.result { font-size: 1.6rem; }
.marks { --gap: 0.35rem; }
h3 { margin-bottom: 0.3rem; font-size: 0.95rem; }
