.opener { margin-top: 0.15rem }

section { display: grid; gap: 0.5rem }
h3 { margin: 0; font-size: 1rem }
section p { margin: 0; font-size: 0.88rem }
hgroup p, small { color: var(--muted-foreground) }
.add { justify-self: start }

/* Each row has a name, any choice that it needs, its tons, and a button that takes it back. */
.entry {
  display: grid;
  grid-template-columns: minmax(0, 1fr) 10rem 6.5rem 2rem;
  align-items: center;
  gap: 0.25rem 0.5rem;
}

.what { display: grid; font-size: 0.92rem; line-height: 1.3; overflow-wrap: anywhere }
.run .what { font-weight: 600 }
.run small { font-weight: 400 }
.job .what { grid-column: 1 / 3 }
.job label { grid-column: 3 / 5 }
.tons { grid-column: 3 }
.tons input { min-width: 0; text-align: end }
select { min-width: 0 }

/* A refusal stays in view, however many bays there are. */
.ending {
  position: sticky;
  bottom: -1.5rem;
  display: grid;
  gap: 0.75rem;
  margin: 0 -1.5rem -1.5rem;
  padding: 0.75rem 1.5rem 1rem;
  border-top: 1px solid var(--border);
  background: var(--card);
}

.ending p { margin: 0 }
.ending :global(footer) { display: flex; justify-content: end; gap: 0.5rem }
.entry :is(input, select) { scroll-margin-bottom: 10rem }

@media (width < 48rem) {
  .entry { grid-template-columns: minmax(0, 1fr) 0 5.5rem 2rem; column-gap: 0.3rem }
  .count .what, .added select:first-child { grid-column: 1 / 5 }
  .entry :is(select, label) { grid-column: 1 / 3 }
  .entry.job label { grid-column: 3 / 5 }
}

@media print {
  .opener { display: none }
}
