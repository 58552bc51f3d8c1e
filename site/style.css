@import "stet/look";

/* The gold of durum wheat, on warm grays. Red is kept for holds. */
@palette { color: #b7791f; gray: warm; buttons: ink }

.sign-in { width: 100%; max-width: 24rem; margin-inline: auto }
.signed-out { visibility: hidden }
.sign-in-again { width: 26rem; border: 0; background: none; box-shadow: none }
.sign-in-again[open] { display: grid; gap: 1rem }
.sign-in-again > .row { order: -1 }
.sign-in-again::backdrop { background: var(--background) }
fieldset[name=code] { display: contents }

.brand svg, .sign-in h1 svg { color: var(--primary-text) }
.me { display: flex; align-items: center; gap: .5rem; color: inherit; text-decoration: none; line-height: 1.15 }
.me small { display: block; color: var(--muted-foreground) }
.short-form { max-width: 30rem }
.hint { display: block; margin-top: .25rem }
.pair { display: grid; grid-template-columns: repeat(auto-fit, minmax(12rem, 1fr)); gap: 1rem }
