header { display: flex; align-items: center; gap: 1rem; height: 3.25rem; padding: 0 1rem; border-bottom: 3px solid var(--red) }
h1 { margin: 0; font-size: 1.35rem; white-space: nowrap }
header p { margin: 0; color: var(--soft-ink); font: italic 1.05rem var(--font-serif) }
.tools { display: flex; margin-left: auto }

aside { overflow-y: auto; border-left: 1px solid var(--ink) }
aside :global([role="tablist"]) { position: sticky; top: 0; z-index: 1; gap: 0; margin: 0; background: var(--background) }
aside :global([role="tab"]) { flex: 1; justify-content: center; height: 3rem; font: 700 1.05rem var(--font-narrow); letter-spacing: 0.07em; text-transform: uppercase }
aside :global([role="tabpanel"]) { margin: 0; padding: 0 }

.bench { display: grid; grid-template: minmax(0, 1fr) / minmax(0, 1fr) 24rem; border-bottom: 1px solid var(--ink) }

@media screen and (width > 60rem) {
  .bench { height: max(34rem, 100dvh - 3.25rem) }
}

@media print, (width <= 60rem) {
  header p { display: none }
  h1 { font-size: 1.05rem }
  .bench { display: block }
}
