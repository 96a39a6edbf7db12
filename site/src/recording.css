.repair { flex: none }
#repaired { color: var(--ink); overflow-wrap: anywhere }

@media print { .repair { display: none } }
