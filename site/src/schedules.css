section { max-width: 72rem; margin: 2.5rem auto; padding: 0 1rem; break-inside: avoid }
h2 { margin-bottom: 0.5rem; padding-bottom: 0.35rem; border-bottom: 2px solid var(--ink); font-size: 1.1rem }
p { margin-bottom: 0.5rem; color: var(--soft-ink); font: italic 1rem var(--font-serif) }
section :global(:is(th, td)) { white-space: normal; overflow-wrap: anywhere }
.tally { display: inline-block; margin-right: 1rem }

/* Paper can't be scrolled, so the columns share its width. */
@media print {
  section :global(table) { width: 100%; table-layout: fixed }
  .block :global(td) { height: auto; padding-block: 2px }
  .block + .block { margin-top: 1.5rem; break-inside: avoid }
}
