@import "stet/look";

@palette { color: #0b6bb0 }

:root {
  --radius: 0.625rem;
  --font-size: 15px;
  --sea: #0a3a60;
  --water: light-dark(#8fd0f5, #2f7fb8);
  --deep-water: light-dark(#2b8fd6, #174f7d);
  --window: light-dark(#b5e8c4, #1f6040);
  /* A tanker is the yellow of a Chennai lorry's cab, wherever it appears. */
  --tanker: #ffc933;
  --on-tanker: #3d2b00;
}

/* The frame */
.shell > header {
  --background: var(--sea);
  --popover: var(--sea);
  --secondary: #1c5482;
  --accent: #26618f;
  --muted-foreground: #c3dbee;
  background: var(--sea);
}
.shell nav [aria-current] svg { color: var(--tanker) }
.shell .brand svg { background: var(--tanker); color: var(--on-tanker) }

/* A caretaker's buildings */
.building-cards { display: grid; grid-template-columns: repeat(auto-fit, minmax(min(28rem, 100%), 1fr)); gap: 1.25rem }
.building-cards:has(.several) { align-items: start }
.building-card { display: flex; flex-direction: column; gap: 1.125rem }
.building-card > div { margin-block: 0 }
.building-card > header { justify-content: space-between; align-items: start; margin: 0 }
.building-card hgroup { flex: 1 1 11rem }
.building-card h2 { font-size: 1.25rem }
.building-card h2 a { color: inherit; text-decoration: none }
.building-card > footer { margin-top: auto }

/* One building */
.building-heading { flex: 1 1 24rem; display: grid; gap: 0.375rem }
.back { display: flex; gap: 0.25rem; align-items: center; justify-self: start; font-size: 0.875rem; text-decoration: none }
.facts { display: flex; flex-wrap: wrap; gap: 0.25rem 1.25rem; margin: 0; padding: 0; color: var(--muted-foreground); font-size: 0.875rem }
.facts li { display: flex; gap: 0.375rem; margin: 0; overflow-wrap: anywhere }
.facts svg { flex: none; margin-top: 0.15em }
.badge.tanker { background: var(--tanker); color: var(--on-tanker) }

/* Forms */
.form-page { width: 100%; max-width: 40rem; margin-inline: auto }
.field { display: grid; gap: 0.25rem; align-content: start }
.field input { width: 100% }
.pair { display: grid; grid-template-columns: repeat(auto-fit, minmax(10rem, 1fr)); gap: 1rem }
.marks { display: grid; grid-template-columns: repeat(5, 1fr); gap: 0.5rem }

/* Signing in */
.sign-in { width: 100%; max-width: 24rem; margin-inline: auto }
.signed-out { visibility: hidden }
.sign-in-again { width: 26rem; border: 0; background: none; box-shadow: none }
.sign-in-again[open] { display: grid; gap: 1rem }
.sign-in-again > .row { order: -1 }
.sign-in-again::backdrop { background: var(--background) }
fieldset[name=code] { display: contents }
