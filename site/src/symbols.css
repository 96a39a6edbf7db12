.symbol { fill: var(--paper); stroke: var(--ink); stroke-width: 1.4; stroke-linejoin: round; stroke-linecap: round }
.shade { fill: var(--shade) }
.opening { fill: var(--soft-ink) }
.fine { fill: none; stroke-width: 0.8 }
.lamp { fill: var(--lamp, var(--paper)); stroke-width: 0.8 }
.blades { stroke-width: 1 }

@media (prefers-reduced-motion: no-preference) {
  .operated .blades { animation: spin 4s ease-out }
  .sound { animation: ring 0.4s 8 }
}

@keyframes spin { to { rotate: 4turn } }
@keyframes ring { 50% { opacity: 0.1 } }
