.bin { display: grid; grid-template-columns: repeat(6, 1fr); gap: 0.25rem }
.bin button { display: grid; justify-items: center; gap: 0; padding: 0.25rem 0; border: 1px solid var(--border); background: var(--paper); font: 0.875rem var(--font-narrow) }
.bin button:hover { border-color: var(--ink) }
.bin svg { width: 2.75rem; height: 2.75rem }
section { outline: none }
li small { display: inline-block; width: 3.25rem; color: var(--soft-ink) }
