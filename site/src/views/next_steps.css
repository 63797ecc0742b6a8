.improvements {
  display: grid;
  grid-template-columns: repeat(auto-fit, minmax(13.5rem, 1fr));
  gap: 0.6rem;
  padding: 0;
  list-style: none;
}
li { margin: 0; padding: 0.65rem 0.8rem; border-radius: 0.6rem; background: var(--paper); }
li:first-child { background: color-mix(in srgb, var(--open) 11%, transparent); }
.goal { font-size: 1.25rem; }
.payoff { color: var(--open); font-weight: 600; }
.gains { color: var(--muted-foreground); font-size: 1rem; }
li .small { background: var(--sheet); }
progress { display: block; width: 100%; margin-top: 0.6rem; accent-color: var(--open); }
