.welcome { display: grid; grid-template-rows: auto 1fr; min-height: 100dvh }
@media (min-width: 52rem) { .welcome { grid-template: 1fr / 1fr 1fr } }

/* The scallops along the bottom are water. */
.pitch {
  display: grid;
  gap: 1.25rem;
  align-content: center;
  padding: clamp(1.5rem, 6vw, 5rem);
  padding-bottom: 5rem;
  background: radial-gradient(circle at 50% -1.75rem, transparent 3rem, #2b8fd6 3.05rem) bottom / 4.5rem 3.5rem repeat-x, var(--sea);
  color: white;
}
p { margin: 0 }
.name { display: flex; gap: 0.5rem; align-items: center; color: var(--tanker); font-size: 1.125rem; font-weight: 650 }
.promise { max-width: 30rem; font-size: clamp(1.5rem, 3.4vw, 2.75rem); font-weight: 700; line-height: 1.15 }
ol { margin: 0; padding: 0 }
li { display: flex; gap: 0.75rem; align-items: center; margin-top: 0.75rem }
.entrance { display: grid; align-content: center; padding: 1.5rem 1rem }
