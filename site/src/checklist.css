.detectors { display: flex; flex-wrap: wrap; gap: 0.3rem }
.detectors button { max-width: 100%; padding-inline: 0.35rem 0.55rem; white-space: normal }
.detectors [aria-pressed="true"] { background: var(--highlighter); border-color: var(--ink); color: var(--ink) }
.progress { display: flex; flex: none; color: var(--tone) }
.progress:not(.unfinished) :global(svg) { stroke-width: 3.5 }
li [aria-pressed="true"] { background: var(--tone); border-color: var(--tone); color: var(--paper) }
li > button:first-of-type { margin-left: 0.3rem }
small { display: block }
section { outline: none }
li:has(.since) { flex-wrap: wrap; row-gap: 0 }
.since { width: 100%; color: var(--soft-ink); font-size: 0.8rem }
