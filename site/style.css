@import "stet/look";

@palette { color: #0b6bb0 }

:root {
  --radius: 0.625rem;
  --font-size: 15px;
  --water: light-dark(#8fd0f5, #2f7fb8);
  --deep-water: light-dark(#2b8fd6, #174f7d);
}

/* A caretaker's buildings */
.building-cards { display: grid; grid-template-columns: repeat(auto-fit, minmax(min(28rem, 100%), 1fr)); gap: 1.25rem }
.building-card { display: flex; flex-direction: column; gap: 1.25rem }
.building-card > header { justify-content: space-between; align-items: start; margin: 0 }
.building-card h2 { font-size: 1.25rem }
.building-card > footer { margin-top: auto }

/* Forms */
.form-page { width: 100%; max-width: 40rem; margin-inline: auto }
.field { display: grid; gap: 0.25rem; align-content: start }
.pair { display: grid; grid-template-columns: repeat(auto-fit, minmax(10rem, 1fr)); gap: 1rem }
.marks { display: grid; grid-template-columns: repeat(5, 1fr); gap: 0.5rem }

/* Signing in */
.sign-in { width: 100%; max-width: 24rem; margin-inline: auto }
.signed-out { visibility: hidden }
.sign-in-again { width: 26rem; border: 0; background: none; box-shadow: none }
.sign-in-again[open] { display: grid; gap: 1rem }
.sign-in-again > .row { order: -1 }
.sign-in-again::backdrop { background: var(--background) }
fieldset[name=code] { display: contents }
