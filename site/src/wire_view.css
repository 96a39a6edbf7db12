path { fill: none; stroke-linejoin: round }
.line { stroke: var(--ink); stroke-width: 1.2 }
.proved .line { stroke: var(--green); stroke-width: 3.2 }
.suspect .line { stroke: var(--red); stroke-width: 11 }
.hatching { stroke-width: 9 }
.hatch { fill: var(--red) }
.between-hatches { fill: var(--paper) }

.term { font-size: 15px; font-weight: 700 }
.meaning { fill: var(--soft-ink); font-size: 14px }

.trace { stroke: var(--highlighter); stroke-width: 17 }

@media screen and (prefers-reduced-motion: no-preference) {
  .trace { stroke-dasharray: 1; animation: trace 220ms linear backwards }
}

@keyframes trace { from { stroke-dashoffset: 1 } }

.wire { outline: none }
.reach { stroke: transparent; stroke-width: 13; stroke-opacity: 0.35 }
.wire.hovered .reach { stroke: var(--soft-ink) }
.wire:focus-visible .reach { stroke: var(--ink); stroke-width: 23 }
.wire.selected .reach { stroke: var(--blue); stroke-width: 23; stroke-opacity: 0.6 }
.stroke, .trace { pointer-events: none }

@media print { .trace, .reach { display: none } }
