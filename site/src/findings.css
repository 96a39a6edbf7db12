.verdict { font: 1.1rem/1.3 var(--font-serif) }
small { white-space: nowrap }
.likely small { color: var(--red); font-weight: 700 }
.step > ol { padding-left: 1rem; background: repeating-linear-gradient(125deg, var(--red) 0 1.5px, transparent 1.5px 5px) 0 0 / 8px 100% no-repeat }
.caution { padding-left: 0.75rem; border-left: 3px solid; color: var(--amber) }
.primary { justify-self: start; white-space: normal }
.lead { display: block; text-align: left }
.lead:is(:hover, [aria-pressed="true"]) { background: color-mix(in srgb, var(--blue) 25%, transparent) }
