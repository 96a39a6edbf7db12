text { text-anchor: middle }
.name { font-size: 16px }

.balloon path, .balloon circle { fill: none; stroke: var(--ink); stroke-width: 0.6 }
.balloon circle { fill: var(--paper) }
.balloon .tip { fill: var(--ink) }
.balloon text { font-size: 13px; font-weight: 700 }

.terminal { stroke: var(--ink); stroke-width: 1.2; stroke-linejoin: round }

.body { outline: none; cursor: var(--part-cursor, pointer) }
.halo { fill: transparent }

@media screen {
  .traced { --lamp: var(--red) }
  .traced .halo { fill: var(--highlighter) }
  .traced .name { font-weight: 700 }
  .body:hover .halo { stroke: var(--soft-ink); stroke-dasharray: 3 3 }
  .body:focus-visible .halo { stroke: var(--ink); stroke-width: 2.5 }
  .selected .body .halo { stroke: var(--ink); stroke-dasharray: 6 3 }

  /* Under Test, the highlighter is kept for the trace. */
  :global(.editing) .selected .halo { fill: var(--highlighter) }
}

.next-flag text { fill: var(--paper); font-size: 13px; font-weight: 700; letter-spacing: 0.06em; text-transform: uppercase }

.handle { cursor: crosshair; stroke: var(--ink); stroke-width: 1.4 }
.reach { fill: transparent; stroke: none }
.ring { fill: var(--paper) }
.handle:hover .ring { fill: var(--highlighter) }

@media print { .handle { display: none } }
