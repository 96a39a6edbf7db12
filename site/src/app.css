header { display: flex; align-items: center; gap: 1rem; height: 3.25rem; padding: 0 1rem; border-bottom: 3px solid var(--red) }
h1 { margin: 0; font-size: 1.35rem; line-height: 1 }
header p { margin: 0; color: var(--soft-ink); font: italic 1.05rem var(--font-serif) }
.tools { display: flex; margin-left: auto }

.bench { border-bottom: 1px solid var(--ink) }
.work { border-bottom: 1px solid var(--border) }

aside :global([role="tablist"]) { position: sticky; top: 0; z-index: 1; gap: 0; margin: 0; background: var(--background) }
aside :global([role="tab"]) { flex: 1; justify-content: center; height: 3rem; font: 700 1.05rem var(--font-narrow); letter-spacing: 0.07em; text-transform: uppercase }
aside :global([role="tabpanel"]) { margin: 0; padding: 0 }

@media screen and (width > 60rem) {
  .bench { display: grid; grid-template-columns: minmax(0, 1fr) 24rem; min-height: calc(100dvh - 3.25rem) }
  .bench > :global(.figure) { border-right: 1px solid var(--ink) }
  header { position: sticky; top: 0; z-index: 10; background: var(--background) }
  aside { position: sticky; top: 3.25rem; align-self: start; max-height: calc(100dvh - 3.25rem); overflow-y: auto; scroll-padding-block: 3rem 10rem }
}

/* In a window that's tall enough, the long lists scroll, and the findings under them stay in view. */
@media screen and (width > 60rem) and (height >= 48rem) {
  aside, aside :global([role="tabpanel"]) { display: flex; flex-direction: column; min-height: 0 }
  aside :global([role="tablist"]) { flex: none }
  .work { overflow-y: auto; scrollbar-width: thin }
}

@media (width <= 76rem) {
  header p { display: none }
}

@media (width <= 30rem) {
  header { gap: 0; padding-right: 0.25rem }
  h1 { font-size: 0.95rem }
}

@media print {
  .tools, aside :global(:is([role="tablist"], .step:not(#findings, #next), #next button)) { display: none }
}
