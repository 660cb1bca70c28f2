.figures {
  display: grid;
  grid-template-columns: repeat(4, minmax(0, 1fr));
  gap: 0.75rem;
  margin: 0;
}

.figures > div {
  padding: 0.6rem 1rem;
  border: 1px solid var(--border);
  border-radius: var(--radius);
  background: var(--card);
}

dt, dd { margin: 0; color: var(--muted-foreground); font-size: 0.82rem }

dd:first-of-type {
  color: var(--foreground);
  font-size: 1.6rem;
  font-weight: 700;
  line-height: 1.25;
  letter-spacing: -0.02em;
}

.figures > .bad { border-color: var(--destructive); background: var(--destructive-soft) }
.bad dd { color: var(--destructive) }

.help { margin-top: 0.3rem }
.help button { background: var(--destructive-fill); color: white }

@media (width < 48rem) {
  .figures { grid-template-columns: 1fr 1fr; gap: 0.5rem }
}
