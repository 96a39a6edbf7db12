.border { fill: none; stroke: var(--ink); stroke-width: 2 }
.rule { stroke: var(--ink) }
.dimension { fill: none; stroke: var(--soft-ink); stroke-width: 0.6 }
.caption { fill: var(--soft-ink); font-size: 13px; letter-spacing: 0.14em; text-transform: uppercase }
.building { font: 700 23px var(--font-serif) }
