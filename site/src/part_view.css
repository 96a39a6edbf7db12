text { text-anchor: middle }
.name { font-size: 16px; stroke: var(--paper); stroke-width: 4; stroke-linejoin: round; paint-order: stroke }

.balloon path, .balloon circle { fill: none; stroke: var(--ink); stroke-width: 0.6 }
.balloon circle { fill: var(--paper) }
.balloon .tip { fill: var(--ink) }
.balloon text { font-size: 13px; font-weight: 700 }

.terminal { stroke: var(--ink); stroke-width: 1.2; stroke-linejoin: round }
