/* Every line has a label, a track that spans the week, and how the week ends. */
.board {
  --label-width: 14.5rem;
  --outcome-width: 8.5rem;

  overflow-x: auto;
  border: 1px solid var(--border);
  border-radius: var(--radius);
  background: var(--card);
}

.rows { min-width: 68rem }
.chart { position: relative }

.line {
  display: grid;
  grid-template-columns: var(--label-width) 1fr var(--outcome-width);
  min-height: 2.75rem;
  border-top: 1px solid var(--border);
}

.play { border-top: 0 }

h2 {
  margin: 0;
  padding: 0.3rem 1rem;
  border-top: 1px solid var(--border);
  background: var(--secondary);
  color: var(--muted-foreground);
  font-size: 0.72rem;
  letter-spacing: 0.08em;
  text-transform: uppercase;
}

.label, .outcome {
  display: grid;
  align-content: center;
  min-width: 0;
  padding: 0.15rem 1rem;
  font-size: 0.88rem;
  line-height: 1.3;
}

.label > * { overflow: hidden; text-overflow: ellipsis; white-space: nowrap }
.legend { grid-template-columns: auto auto; gap: 0.2rem 0.5rem; color: var(--muted-foreground); font-size: 0.78rem }
.changeover { background: var(--hazard) }
.order .label { grid-template-columns: auto minmax(0, 1fr); column-gap: 0.4rem; padding-inline: 0.5rem }
.outcome { justify-items: end; padding-inline: 0 1rem; text-align: end }
strong { font-weight: 600 }
small { color: var(--muted-foreground); font-size: 0.78rem }

/* The lines between the days are the track's background. */
.track {
  position: relative;
  min-width: 0;
  border-inline-end: 1px solid var(--border);
  background: linear-gradient(90deg, var(--border) 1px, transparent 1px) 0 0 / calc(100% / 6) 100%;
}

.by-day { display: grid; grid-template-columns: repeat(6, minmax(0, 1fr)) }
.day { display: grid; align-content: start; gap: 0.25rem; padding: 0.5rem; font-size: 0.88rem }

.shift, .block { position: absolute; inset-block: 0.45rem; border-radius: 3px }
.shift { background: var(--secondary) }

.block {
  display: grid;
  place-content: center;
  container-type: inline-size;
  outline: 1px solid var(--card);
  color: white;
  font-size: 0.75rem;
  font-weight: 600;
}

.block[data-kind="concrete"] { background: var(--concrete) }
.block[data-kind="brick"] { background: var(--brick) }
.block[data-kind="coarse"] { background: var(--again) }
.block[data-kind="screens"] { background: var(--hazard) }
.block[data-kind="gap"] { background: var(--machine) }

.bay svg { position: absolute; inset: 2px 0 0; width: 100%; height: calc(100% - 2px) }
polygon { fill: var(--stone) }

.spell, .spell-name { position: absolute; inset-block: 0 }
.spell-name { container-type: inline-size; pointer-events: none }

.spell-name span {
  position: absolute;
  top: 0.2rem;
  left: 0.25rem;
  padding: 0 0.3rem;
  border-radius: 3px;
  background: color-mix(in srgb, var(--card) 82%, transparent);
  font-size: 0.7rem;
  white-space: nowrap;
}

/* A product's name takes two lines if it has to. A label that doesn't fit is left to the tooltip. */
@container (width < 1rem) { .block span { display: none } }
@container (width < 1.7rem) { .block span { font-size: 0.62rem } }
@container (width < 5.2rem) { .spell-name span { left: 0.1rem; width: min-content; padding: 0 0.1rem; line-height: 1.15; white-space: normal } }
@container (width < 2.6rem) { .spell-name span { display: none } }

.slot {
  display: flex;
  align-items: center;
  justify-content: center;
  gap: 0.35rem;
  margin-block: 0.55rem;
  font-size: 0.82rem;
  font-weight: 600;
}

.slot.open { background: var(--success-soft); color: var(--success) }
.short .slot.open { background: var(--destructive-soft); color: var(--destructive) }
.slot.first { margin-left: 0.4rem; border-radius: 1rem 0 0 1rem }
.slot.last { margin-right: 0.4rem; border-radius: 0 1rem 1rem 0 }
.slot.first.last { border-radius: 1rem }

/* The slider overhangs the tracks by half its thumb, so that the thumb sits on the playhead. */
.play input { align-self: center; width: calc(100% + 1rem); margin-inline: -0.5rem; accent-color: var(--machine) }

.over-tracks {
  position: absolute;
  inset: 0 var(--outcome-width) 0 var(--label-width);
  pointer-events: none;
}

.past {
  height: 100%;
  border-inline-end: 2px dashed var(--muted-foreground);
  background: color-mix(in srgb, var(--foreground) 8%, transparent);
}

.playhead { position: absolute; inset-block: 0; width: 2px; margin-left: -1px; background: var(--machine) }

/* On a narrow screen the tracks scroll under their labels. */
@media (width < 70rem) {
  .label { position: sticky; left: 0; z-index: 1; background: var(--card) }
  h2 span { position: sticky; left: 1rem }
}

@media (width < 48rem) {
  .board { --label-width: 9.5rem }
  .rows { min-width: 63rem }
  .label { padding-inline: 0.5rem }
  .legend { grid-template-columns: auto; gap: 0; line-height: 1.2 }
  .order .label small { white-space: normal }
}
