.run { display: block; padding: 0; overflow: hidden }
.run > header { display: flex; flex-wrap: wrap; gap: 0 1rem; justify-content: space-between; align-items: baseline; margin: 0; padding: 0.75rem 1.25rem; background: var(--selected) }
.run-total { margin: 0; font-size: 0.875rem }

.stop { display: flex; flex-wrap: wrap; gap: 0.5rem 1rem; align-items: center; margin: 0; padding: 0.875rem 1.25rem; border-top: 1px solid var(--border); break-inside: avoid }
.amount { display: grid; width: 7rem }
.place { flex: 1 1 18rem; display: grid; gap: 0.25rem }
.name { color: var(--foreground); font-weight: 600 }

@media print { .screen-only { display: none } }
