.sheet {
  display: grid;
  grid-template-columns: 13rem minmax(0, 1fr);
  gap: 0.5rem 1rem;
  padding-top: 0.9rem;
  border-top: 1px solid var(--border);
  break-inside: avoid;
}

h3 { margin: 0; font-size: 1rem }
.sheet p { margin: 0 }
.sheet header p { display: flex; align-items: center; gap: 0.4rem; margin-top: 0.3rem; font-size: 0.88rem }

ol { display: grid; gap: 0.45rem; margin: 0; padding: 0; list-style: none }
li { display: flex; gap: 0.6rem; margin: 0; font-size: 0.92rem }
li :global(svg) { flex: none; margin-top: 0.2rem; color: var(--muted-foreground) }
time { flex: none; width: 6rem; color: var(--muted-foreground) }
.run p { font-weight: 600 }
.not-done p { color: var(--muted-foreground) }

.outputs { display: flex; flex-wrap: wrap; gap: 0 1.25rem; color: var(--muted-foreground); font-size: 0.85rem }

@media screen and (width < 48rem) {
  .sheet { grid-template-columns: minmax(0, 1fr) }
  time { width: 3.4rem }
}

@media print {
  .print { display: none }
  .sheet { grid-template-columns: 9rem minmax(0, 1fr) }
}
