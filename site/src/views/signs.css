.signs { gap: 0.5rem; max-width: none; padding-block: 0.7rem; }
.row { --gap: 0.4rem; }
.signed { max-width: 100%; height: auto; white-space: normal; }
.adding { display: flex; gap: 0.5rem; }
.adding :global(input) { flex: 1; min-width: 0; }
.sign-question { display: grid; gap: 0.7rem; width: min(32rem, 100vw - 1.5rem); overflow-wrap: anywhere; }
