.day-pin {
  justify-content: start;
  gap: 0.4rem;
  width: 100%;
  min-width: 0;
  padding-inline: 0.4rem;
  font-size: 0.82rem;
}

.name { flex: 1; overflow: hidden; text-align: start; text-overflow: ellipsis; white-space: nowrap }
.day-pin :global(svg) { flex: none; color: var(--muted-foreground); rotate: 40deg }
.day-pin:disabled { opacity: 0.75 }
.day-pin.pinned { border-color: var(--foreground); background: var(--foreground); color: var(--card) }
.day-pin.pinned :global(svg) { color: inherit; fill: currentColor; rotate: 0deg }

.rush-pin { grid-row: span 2; align-self: center; color: var(--muted-foreground) }
.rush-pin[aria-pressed="true"] { background: var(--machine); color: #2b2722 }
.rush-pin[aria-pressed="true"] :global(svg) { fill: currentColor }

.worked-through { display: flex; grid-column: 1 / -1; align-items: center; gap: 0.6rem; white-space: nowrap }
.worked-through select { flex: 1; max-width: 14.5rem }

.replan { display: grid; grid-template-columns: minmax(14.5rem, 1fr); align-content: center; gap: 0.5rem }

@media (width < 64rem) {
  .replan { grid-template-columns: minmax(0, 1fr) auto }
}
