.block-face { fill: light-dark(#e7e2d9, #3a3733) }
.joint { fill: none; stroke: light-dark(#d6cfc3, #2e2b28) }

.dark { fill: light-dark(#35302a, #14120f) }
.steel { fill: #8b857c }
.paint { fill: var(--machine) }
.vents { stroke: #9a6b00; stroke-width: 3 }
.spokes { stroke: #b9b2a7; stroke-width: 4; stroke-linecap: round }
.chute { stroke: #6b645b; stroke-width: 6; stroke-linecap: round }
.scrap { fill: var(--rejects) }
.skip { fill: #3f7d62 }

.deck { transition: translate 0.3s }
.deck.lifted { translate: 0 -46px }
.deck-plate { fill: var(--screens, #d6d0c7); stroke: #35302a; stroke-width: 2 }
text { fill: #2b2722; font-size: 15px; font-weight: 700; text-anchor: middle }

.cargo { fill: var(--stone) }
.tipper { fill: #f7f4ee }
.glass { fill: #cfe6f5 }
.tire { fill: #1d1a17; stroke: #b9b2a7 }
.cargo-tons { font-size: 11px }

@media (prefers-reduced-motion: no-preference) {
  .running .spokes { animation: turn 0.8s linear infinite var(--motion) }
}

@keyframes turn { to { rotate: 360deg } }
