.note { display: flex; align-items: center; gap: 1rem; min-height: 3rem; padding: 0.25rem 8rem 0 1rem; background: var(--paper) }
p { margin: 0; font: 1rem/1.25 var(--font-serif); overflow-wrap: anywhere }
mark { padding: 0.1rem 0.3rem; background: var(--highlighter); color: inherit; font-weight: 700 }
.standing { color: var(--tone) }
button { flex: none }

@media (width > 60rem) {
  .note { position: sticky; top: 3.25rem; z-index: 1 }
}

@media (width <= 48rem) {
  .note { flex-wrap: wrap; gap: 0.25rem }
}

@media (width <= 30rem) {
  .note { min-height: 5rem; padding-right: 9.5rem }
  p { font-size: 0.875rem }
}

@media print { .note { display: none } }
