.dragged { opacity: 0.85; pointer-events: none }
.target { fill: var(--highlighter); fill-opacity: 0.35; stroke: var(--ink); stroke-dasharray: 6 3 }
.lead-wire { stroke: var(--ink); stroke-width: 2; stroke-dasharray: 7 4 }
