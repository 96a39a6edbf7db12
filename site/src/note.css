.note { display: flex; align-items: center; gap: 1rem; min-height: 3rem; padding: 0.25rem 1rem 0 }
p { margin: 0; font: 1rem/1.25 var(--font-serif) }
mark { padding: 0.1rem 0.3rem; background: var(--highlighter); color: inherit; font-weight: 700 }
.standing { color: var(--tone) }
button { flex: none }

@media print { .note { display: none } }
