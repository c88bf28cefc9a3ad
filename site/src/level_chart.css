figure { margin: 0; padding-top: 2.25rem; border-top: 1px solid var(--border) }
.plot { display: block; width: calc(100% - 3.75rem); height: 14rem; margin-left: 3.5rem; overflow: visible }
text { fill: var(--muted-foreground); font-size: 0.75rem }

.grid { stroke: var(--border) }
.window { fill: var(--window); opacity: 0.45 }
polygon { fill: var(--water); opacity: 0.55 }
polyline { fill: none; stroke: var(--primary-text); stroke-width: 2; stroke-linejoin: round; vector-effect: non-scaling-stroke }
.projected polygon { opacity: 0.25 }
.projected polyline { stroke-dasharray: 2 4 }
.room-line { stroke: var(--success); stroke-width: 1.5; stroke-dasharray: 7 5 }
.now { stroke: var(--foreground) }
.now-label { fill: var(--foreground); font-weight: 600 }
.reading { fill: var(--primary-text); stroke: var(--card); stroke-width: 2 }
.delivery { fill: var(--tanker); stroke: var(--on-tanker) }

figcaption { display: flex; flex-wrap: wrap; gap: 0.25rem 1.25rem; justify-content: center; margin-top: 2.5rem; color: var(--muted-foreground); font-size: 0.8125rem }
figcaption span { display: flex; gap: 0.375rem; align-items: center }
i { width: 0.75rem; height: 0.75rem; border-radius: 50% }
.key-reading { background: var(--primary-text) }
.key-delivery { border: 1px solid var(--on-tanker); background: var(--tanker) }
.key-window { width: 1.25rem; border-radius: 2px; background: var(--window) }
.key-forecast, .key-room { width: 1.25rem; height: 0; border-radius: 0 }
.key-forecast { border-top: 2px dotted var(--primary-text) }
.key-room { border-top: 2px dashed var(--success) }
