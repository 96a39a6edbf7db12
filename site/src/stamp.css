.stamp rect { fill: none; stroke: var(--tone); stroke-width: 2 }
.stamp text { fill: var(--tone); font-size: 15px; font-weight: 700; letter-spacing: 0.08em; text-anchor: middle; text-transform: uppercase }
.stamp:is(.untested, .stale) rect { stroke-width: 1; stroke-dasharray: 3 3 }
.stamp.retest rect { stroke-dasharray: 8 3 }
.stamp.untested text { font-weight: 400 }
.elsewhere { fill: var(--tone); font-size: 14px; font-weight: 700; text-anchor: middle }

.tick-box { cursor: pointer }
.tick-box rect { fill: var(--paper); stroke: var(--soft-ink); stroke-width: 0.8 }
.tick-box:hover rect { fill: var(--shade) }
.tick-box path { fill: none; stroke: var(--tone); stroke-width: 2; stroke-linecap: round; stroke-linejoin: round }
.tick-box.ticked rect { fill: var(--tone); stroke: var(--tone) }
.tick-box.ticked path { stroke: var(--paper) }
