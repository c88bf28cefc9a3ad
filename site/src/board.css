.tallies { display: grid; grid-template-columns: repeat(auto-fit, minmax(9rem, 1fr)); gap: 0.75rem }
.tallies a { display: grid; align-content: start; padding: 0.75rem 1rem; border-radius: calc(var(--radius) * 1.4); background: var(--selected); color: var(--foreground); font-size: 0.875rem; text-decoration: none }
.tallies strong { color: var(--primary-text); font-size: 1.75rem; line-height: 1.2 }
.tallies a:is(:hover, [aria-current]) { box-shadow: inset 0 0 0 2px var(--ring) }
.tallies .urgent:not(.zero) { background: var(--destructive-soft) }
.urgent:not(.zero) strong { color: var(--destructive) }

.two-lines { display: grid; gap: 0.125rem; justify-items: start }
.two-lines small { font-size: 0.8125rem; font-weight: 400 }
.name { color: var(--foreground); font-weight: 600; text-decoration: none }
.name:hover { text-decoration: underline }
.offer, .runs-out { max-width: 16rem; white-space: normal }
