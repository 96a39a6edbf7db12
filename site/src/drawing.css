.figure { min-width: 0; background: var(--paper) }
.figure :global(.zoomable-buttons) { inset: -2.6rem 0.6rem auto auto; z-index: 2 }

svg { display: block; width: 100%; fill: var(--ink); font-family: var(--font-narrow); user-select: none }
svg.editing { --part-cursor: grab }
#paper { fill: var(--paper) }
.over-link { cursor: pointer }

/* Six rows fit in the window. A longer sheet keeps that scale, and the page scrolls. */
@media screen and (width > 60rem) {
  .mount { max-width: max(46rem, (100dvh - 6.25rem) * 1.46); margin-inline: auto }
}

@media print {
  .figure :global(.zoomable-buttons) { display: none }
  .figure :global(.zoomable-picture) { scale: none !important; translate: none !important; transition: none }
  svg { max-height: 90vh }
}
