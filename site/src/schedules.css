section { max-width: 72rem; margin: 2.5rem auto; padding: 0 1rem; break-inside: avoid }
h2 { margin-bottom: 0.5rem; padding-bottom: 0.35rem; border-bottom: 2px solid var(--ink); font-size: 1.1rem }
p { margin-bottom: 0.5rem; color: var(--soft-ink); font: italic 1rem var(--font-serif) }
.tally { margin-right: 1rem }
