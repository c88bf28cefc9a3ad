.forecast { display: flex; gap: clamp(1rem, 3vw, 2rem) }

.gauge {
  position: relative;
  flex: none;
  width: clamp(3.5rem, 10vw, 6rem);
  min-height: 7.5rem;
  overflow: hidden;
  border: 2px solid var(--input);
  border-radius: 0.375rem 0.375rem 1rem 1rem;
  background: var(--muted);
}
.water { position: absolute; inset: auto 0 0; background: linear-gradient(var(--water), var(--deep-water)); transition: height 0.6s }
.unsure .water { opacity: 0.4 }
.room {
  position: absolute;
  inset: 0 0 auto;
  padding-top: 0.125rem;
  border-bottom: 2px dashed var(--foreground);
  font-size: 0.75rem;
  text-align: center;
}

.figures { flex: 1; display: grid; gap: 0.875rem; align-content: center; container-type: inline-size }
dl { display: grid; grid-template-columns: 1fr 1fr; gap: 0.875rem 1rem; margin: 0 }
@container (min-width: 44rem) { dl { grid-template-columns: repeat(4, 1fr) } }
dd, p { margin: 0 }
dt, .note, .last-reading { font-size: 0.8125rem }
dt, .note { color: var(--muted-foreground) }
.figure { font-size: clamp(1.0625rem, 5cqi, 1.625rem); font-weight: 650; line-height: 1.3 }
