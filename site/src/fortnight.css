.fortnight { display: flex; gap: 2px }
span { display: grid; place-items: center; width: 1.5rem; height: 1.75rem; border-radius: 4px; font-size: 0.75rem }
.day-full { background: var(--selected); color: var(--primary-text) }
.day-fits { background: var(--window); font-weight: 600 }
.day-dry { background: repeating-linear-gradient(135deg, var(--destructive-soft) 0 4px, transparent 4px 6px); color: var(--muted-foreground) }

b { display: grid; place-items: center; place-self: stretch; border-radius: inherit; background: var(--tanker); color: var(--on-tanker); font-size: 0.875rem }
b.confirmed { background: var(--success); color: var(--card) }
b small { color: inherit; font-size: 0.6875rem; line-height: 1 }

.beyond { display: flex }
.later { margin-left: auto }

.key { margin: 0; padding: 0; color: var(--muted-foreground); font-size: 0.8125rem }
.key li { display: inline-flex; gap: 0.375rem; align-items: center; margin: 0 1.25rem 0 0; vertical-align: middle }
.key span { height: 1.375rem }
