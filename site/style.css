@import "stet/look";

@palette { color: #1f6f66; gray: warm }

:root {
  --font-heading: "Iowan Old Style", "Palatino Linotype", Charter, Georgia, serif;
  --font-math: "STIX Two Text", Cambria, "Times New Roman", serif;
  --paper: light-dark(#f7f3ea, #171614);
  --sheet: light-dark(#fffefb, #211f1c);
  --background: var(--sheet);
  --settled: light-dark(#1b6b5a, #6fd0b5);
  --open: light-dark(#37549b, #9db6f2);
  --tentative: light-dark(#94580a, #edb65e);
  --disputed: light-dark(#b02f2f, #f59a94);
}

html, body { background: var(--paper); }
h1, h2, h3, p, dl, ol, ul { margin: 0; }

/* A status has the same color wherever it's shown. */
.settled, .proved { --tone: var(--settled); }
.open, .reopened { --tone: var(--open); }
.tentative { --tone: var(--tentative); }
.disputed { --tone: var(--disputed); }
.retracted { --tone: var(--muted-foreground); }

.math { font-family: var(--font-math); font-size: 1.12rem; overflow-wrap: anywhere; }
.note { color: var(--muted-foreground); font-size: 0.85rem; overflow-wrap: anywhere; white-space: pre-line; }
.tag {
  padding: 0.1rem 0.5rem;
  border-radius: 1rem;
  background: color-mix(in srgb, var(--tone) 11%, transparent);
  color: var(--tone);
  font-size: 0.75rem;
  font-weight: 600;
  white-space: nowrap;
}
.news {
  padding: 0.2rem 0.6rem;
  border-radius: 0.4rem;
  background: color-mix(in srgb, var(--tone) 10%, transparent);
  color: var(--tone);
  font-family: var(--font-math);
  font-size: 1rem;
  overflow-wrap: anywhere;
}

.panel {
  display: grid;
  grid-template-columns: minmax(0, 1fr);
  gap: 0.75rem;
  padding: 1rem 1.15rem;
  border: 1px solid var(--border);
  border-radius: 0.75rem;
  background: var(--sheet);
}
h2 { font-family: var(--font-heading); font-size: 1.25rem; letter-spacing: 0; }
.titled { display: flex; flex-wrap: wrap; gap: 0.5rem; align-items: center; justify-content: space-between; }

/* The diary is on the left, and what follows from it is on the right. */
.desk { max-width: 90rem; margin: auto; padding: 0 1.5rem 2rem; }
.desk > main {
  display: grid;
  grid-template-columns: 27.5rem minmax(0, 1fr);
  gap: 1.25rem;
  align-items: start;
}
.diary, .findings { display: grid; grid-template-columns: minmax(0, 1fr); gap: 1rem; }
.diary {
  position: sticky;
  top: 0.75rem;
  max-height: calc(100dvh - 1.5rem);
  overflow-y: auto;
  scrollbar-width: thin;
}

.masthead { display: flex; flex-wrap: wrap; gap: 0.6rem; align-items: center; padding: 0.9rem 0; }
.masthead h1 { margin-right: auto; font-size: 1.45rem; }
.masthead h1 span { color: var(--muted-foreground); font-weight: 400; }
.files { --gap: 0; }

/* The beads say what the columns of numbers do, so those are the first to go when it's narrow. */
.values .math { white-space: nowrap; }
.values .number-line { min-width: 12.5rem; }
@media (max-width: 48rem), (min-width: 64.01rem) and (max-width: 77rem) {
  .values tr > :is(:nth-child(2), :nth-child(3)) { display: none; }
}
@media (max-width: 35rem) {
  .values tr > :is(:nth-child(4), :nth-child(6)) { display: none; }
}

/* In one column, the findings come between the form and the long list of entries. */
@media (max-width: 64rem) {
  .desk { padding-inline: 0.75rem; }
  .desk > main { grid-template-columns: minmax(0, 1fr); }
  .diary { display: contents; }
  .journal { order: 1; }
}

@media (max-width: 30rem) {
  .masthead { column-gap: 0.25rem; }
  .masthead h1 { flex: 1 0 70%; }
  .files { margin-right: auto; }
  .files svg { display: none; }
  .panel { padding-inline: 0.8rem; }
}
