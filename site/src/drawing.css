.figure { display: grid; grid-template: auto minmax(0, 1fr) / minmax(0, 1fr); min-width: 0; min-height: 0; background: var(--paper) }
svg { display: block; fill: var(--ink); font-family: var(--font-narrow); user-select: none }
svg.editing { touch-action: none; --part-cursor: grab }
#paper { fill: var(--paper) }
