.scene {
  --motion: paused;

  position: relative;
  overflow: hidden;
  border: 1px solid var(--border);
  border-radius: var(--radius);
  background: linear-gradient(light-dark(#dcecf5, #1c2630), light-dark(#faf3e4, #2b2a2a) 70%);
}

.scene.playing { --motion: running }
.window { overflow-x: auto }
svg { display: block; width: 100% }

.caption { display: flex; gap: 0 0.75rem; margin: 0.6rem 1rem -1.3rem; font-size: 0.9rem }
.caption strong { flex: none }
.caption span { overflow: hidden; text-overflow: ellipsis; white-space: nowrap }

@media (width < 48rem) {
  .caption { flex-direction: column; margin-bottom: -0.5rem }

  /* This starts the picture scrolled to the bays. */
  .window { direction: rtl }
  svg { direction: ltr }
}

.ground { fill: light-dark(#eadfc9, #35302a) }
.road { fill: light-dark(#6d675f, #1f1d1a) }

text { fill: light-dark(#5a5248, #c4bcb0); font-size: 11.5px; text-anchor: middle }
text.name { fill: var(--foreground); font-size: 12.5px; font-weight: 600 }
text.full { fill: var(--destructive); font-weight: 700 }

.rubble[data-rubble="concrete"] { fill: url(#slabs) }
.rubble[data-rubble="brick"] { fill: url(#bricks) }
.rubble.expected { fill: none; stroke: #98a3ad; stroke-width: 2; stroke-dasharray: 5 5 }

.back-wall { fill: url(#blocks) }
.side-wall { fill: light-dark(#b5ad9f, #5b554d) }
.heap { fill: var(--stone) }
[data-grade="fines"] .texture { fill: url(#stones-fines) }
[data-grade="small"] .texture { fill: url(#stones-small) }
[data-grade="medium"] .texture { fill: url(#stones-medium) }
[data-grade="coarse"] .texture { fill: url(#stones-coarse) }

.belt, .rollers, .stream, .feed { fill: none; stroke-linecap: round; stroke-linejoin: round }
.belt { stroke: light-dark(#4a443c, #686156); stroke-width: 9 }
.rollers { stroke: #b9b2a7; stroke-width: 4; stroke-dasharray: 0 12 }
.stream { stroke: var(--stone); stroke-width: 7; stroke-dasharray: 2 10 }
.feed { stroke: var(--stone); stroke-width: 6; stroke-dasharray: 1 11 }

@media (prefers-reduced-motion: no-preference) {
  .stream, .feed, .rollers.running { animation: flow 0.25s linear infinite var(--motion) }
}

@keyframes flow { to { stroke-dashoffset: -12 } }
