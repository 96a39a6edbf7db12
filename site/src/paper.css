.border { fill: none; stroke: var(--ink); stroke-width: 2 }
.rule { stroke: var(--ink) }
.dimension { fill: none; stroke: var(--soft-ink); stroke-width: 0.6 }
.caption { fill: var(--soft-ink); font-size: 13px; letter-spacing: 0.14em; text-transform: uppercase }

/* The browser ends the name in "…" if it doesn't fit. */
.building { overflow: hidden; color: var(--ink); font: 700 1em/28px var(--font-serif); text-overflow: ellipsis; white-space: nowrap }
.two-lines { display: -webkit-box; -webkit-box-orient: vertical; -webkit-line-clamp: 2; line-height: 17px; white-space: normal; overflow-wrap: anywhere }
