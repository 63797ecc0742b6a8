.chain { display: grid; gap: 0.4rem; padding: 0; counter-reset: step; list-style: none; }
li {
  position: relative;
  display: flex;
  flex-wrap: wrap;
  gap: 0.1rem 0.5rem;
  align-items: baseline;
  padding-left: 2.1rem;
  counter-increment: step;
}
li::before { content: "(" counter(step) ")"; position: absolute; top: 0.25rem; left: 0; }
li::before, .reason { color: var(--muted-foreground); font-size: 0.85rem; }
.naming { margin: 0.3rem 0 0; padding-left: 2.1rem; }

.citation {
  display: inline;
  width: auto;
  padding: 0.05rem 0.5rem;
  border-radius: 0.4rem;
  background: color-mix(in srgb, var(--tone) 9%, transparent);
  text-align: start;
}
.citation b { color: var(--tone); font-size: 0.8rem; }
.citation .math { font-size: 1rem; }
.citation:hover { background: color-mix(in srgb, var(--tone) 18%, transparent); }
