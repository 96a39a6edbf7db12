#repairs :global(td) { padding-block: 0.4rem; vertical-align: baseline }
#repairs :global(th:first-child) { width: 6.5rem }
#repairs :global(th:nth-child(4)) { width: 30% }
b { color: var(--tone); font: 700 0.8rem var(--font-narrow); letter-spacing: 0.07em; text-transform: uppercase }

@media screen {
  #repairs :global(table) { min-width: 50rem; table-layout: fixed }
}

@media print {
  #repairs :global(td) { font-size: 9pt }
  #repairs :global(:is(th, td):last-child) { display: none }
}
