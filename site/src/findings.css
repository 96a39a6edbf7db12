.verdict { font: 1.1rem/1.3 var(--font-serif) }
section { outline: none }
small { flex: none }
@media screen { small { width: 3.6rem; line-height: 1.1; text-align: right } }
.likely small { color: var(--red); font-weight: 700 }
.step > ol { padding-left: 1rem; background: repeating-linear-gradient(125deg, var(--red) 0 1.5px, transparent 1.5px 5px) 0 0 / 8px 100% no-repeat }
.caution { padding-left: 0.75rem; border-left: 3px solid; color: var(--amber) }

#next { grid-template-columns: auto minmax(0, 1fr); align-items: center; gap: 0.35rem 1rem; padding-block: 0.6rem; border-block: 1px solid var(--ink); background: var(--paper) }
#next p { grid-column: 1 / -1 }
#next button { grid-area: 1 / 2; justify-self: end; white-space: normal }

/* The next step stays in view, however long the lists above it are. */
@media screen and (width > 60rem) {
  #next { position: sticky; bottom: 0; max-height: 10rem; overflow-y: auto }
}

@media screen and (width > 60rem) and (height >= 48rem) {
  section { flex: none }
  #findings { max-height: 38dvh; overflow-y: auto; scrollbar-width: thin }
}

.lead { display: block; text-align: left }
.lead:is(:hover, [aria-pressed="true"]) { background: color-mix(in srgb, var(--blue) 25%, transparent) }
