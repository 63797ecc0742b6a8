.contradiction { gap: 0.5rem; border-left: 4px solid var(--tone); }
h2 { color: var(--tone); }
.sources { --gap: 0.35rem; }
details { margin: 0; padding: 0; border: 0; }
summary { width: fit-content; padding: 0.2rem 0; }
