@import "stet/look";

@palette { color: #0b6bb0 }

:root { --radius: 0.625rem; --font-size: 15px }

/* Forms */
.form-page { width: 100%; max-width: 40rem; margin-inline: auto }
.field { display: grid; gap: 0.25rem; align-content: start }
.pair { display: grid; grid-template-columns: repeat(auto-fit, minmax(10rem, 1fr)); gap: 1rem }

/* Signing in */
.sign-in { width: 100%; max-width: 24rem; margin-inline: auto }
.signed-out { visibility: hidden }
.sign-in-again { width: 26rem; border: 0; background: none; box-shadow: none }
.sign-in-again[open] { display: grid; gap: 1rem }
.sign-in-again > .row { order: -1 }
.sign-in-again::backdrop { background: var(--background) }
fieldset[name=code] { display: contents }
