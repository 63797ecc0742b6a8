.composer { display: grid; gap: 0.65rem; max-width: none; }
.composer :global(#result) { width: 100%; height: 2.75rem; font-size: 1.2rem; }
textarea { min-height: 2.25rem; }
.row { --gap: 0.5rem; }
.primary { flex: 1; }
input[type="date"] { width: auto; }
#preview { display: grid; gap: 0.3rem; overflow-wrap: anywhere; }
#preview:empty { display: none; }
