.proposal { display: flex; flex-wrap: wrap; gap: 0.75rem 1rem; align-items: center; padding: 1rem; border-radius: calc(var(--radius) * 1.4); background: var(--secondary) }
.awaited { background: var(--warning-soft); box-shadow: inset 0 0 0 1.5px var(--tanker) }
.confirmed { background: var(--success-soft) }

.lorry { display: grid; place-items: center; flex: none; width: 2.5rem; height: 2.5rem; border-radius: 50%; background: var(--card); color: var(--muted-foreground); font-size: 1.125rem }
.awaited .lorry { background: var(--tanker); color: var(--on-tanker) }
.confirmed .lorry { background: var(--success); color: var(--card) }

.words { flex: 1 1 12rem; overflow-wrap: anywhere }
p { margin: 0.125rem 0 0; font-size: 0.875rem }
.buttons:empty { display: none }

.tankers { display: grid; gap: 0.5rem }
.overview { padding: 0; background: none }

/* A list has to hold twenty on a phone. */
.several { gap: 0.25rem }
.several .overview { margin-bottom: 0.25rem }
.several .open { gap: 0.375rem 0.25rem; padding: 0.5rem 0.375rem 0.5rem 0.75rem; border-radius: var(--radius); font-size: 0.875rem }
.several .open p, .several .open :global(.trouble) { margin: 0; font-size: 0.8125rem }
.several .open .lorry { display: none }
.several .open .buttons { gap: 0.25rem }
