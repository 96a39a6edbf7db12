p { margin-bottom: 0.5rem; color: var(--soft-ink); font: italic 1rem var(--font-serif) }

@media print {
  .block :global(td) { height: auto; padding-block: 2px }
  .block + .block { margin-top: 1.5rem; break-inside: avoid }
}
