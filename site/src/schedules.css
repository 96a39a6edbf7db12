section { max-width: 72rem; margin: 2.5rem auto; padding: 0 1rem; break-inside: avoid }
h2 { margin-bottom: 0.5rem; padding-bottom: 0.35rem; border-bottom: 2px solid var(--ink); font-size: 1.1rem }
p { margin-bottom: 0.5rem; color: var(--soft-ink); font: italic 1rem var(--font-serif) }
section :global(:is(th, td)) { white-space: normal; overflow-wrap: anywhere }
.count { display: inline-block; margin-right: 1rem }

#repairs :global(td) { padding-block: 0.4rem; vertical-align: baseline }
#repairs :global(th:first-child) { width: 6.5rem }
#repairs :global(th:nth-child(4)) { width: 30% }
b { color: var(--tone); font: 700 0.8rem var(--font-narrow); letter-spacing: 0.07em; text-transform: uppercase }

@media screen {
  #repairs :global(table) { min-width: 50rem; table-layout: fixed }
}

/* Paper can't be scrolled, so the columns share its width. */
@media print {
  section :global(table) { width: 100%; table-layout: fixed }
  #repairs :global(td) { font-size: 9pt }
  #repairs :global(:is(th, td):last-child) { display: none }
  .block :global(td) { height: auto; padding-block: 2px }
  .block + .block { margin-top: 1.5rem; break-inside: avoid }
}
