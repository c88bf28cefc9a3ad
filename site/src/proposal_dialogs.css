.day-dialog { width: 36rem; white-space: normal; text-align: start }
.days { display: grid; grid-template-columns: repeat(auto-fill, minmax(7.5rem, 1fr)); gap: 0.5rem }
.day { position: relative; display: grid; grid-template-columns: 1fr; gap: 0; align-content: start; padding: 0.625rem 0.75rem; border: 1px solid var(--input); border-radius: var(--radius); cursor: pointer }
.day > * { grid-column: 1; margin: 0 }
.day:has(:checked) { border-color: var(--primary); background: var(--selected); box-shadow: inset 0 0 0 1px var(--primary) }
.day:has(:focus-visible) { outline: 2px solid var(--ring); outline-offset: 2px }

/* The whole tile is the radio button. */
.day input { position: absolute; inset: 0; width: 100%; height: 100%; grid-column: auto; border-radius: 0; opacity: 0 }
