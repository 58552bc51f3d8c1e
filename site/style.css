@import "stet/look";

/* The gold of durum wheat, on warm grays. Red is kept for holds. */
@palette { color: #b7791f; gray: warm; buttons: ink }

.sign-in { width: 100%; max-width: 24rem; margin-inline: auto }
main > .sign-in { margin-top: 10vh }
.signed-out { visibility: hidden }
.sign-in-again { width: 26rem; border: 0; background: none; box-shadow: none }
.sign-in-again[open] { display: grid; gap: 1rem }
.sign-in-again > .row { order: -1 }
.sign-in-again::backdrop { background: var(--background) }
fieldset[name=code] { display: contents }

/* The frame, and forms */
.brand svg { color: #2b1d05; background: #f0b94a }
.sign-in h1 svg { color: var(--primary-text) }

.me {
  display: flex;
  align-items: center;
  gap: .5rem;
  color: inherit;
  text-decoration: none;
  line-height: 1.15;
}

/* On a tablet, the bar has no room for the links' icons. */
@media (48rem <= width < 60rem) { .shell > header nav svg { display: none } }

.me small { display: block; color: var(--muted-foreground) }
.short-form { max-width: 30rem }
.hint { display: block; margin-top: .25rem }
.pair { display: grid; grid-template-columns: repeat(auto-fit, minmax(10rem, 1fr)); gap: 1rem }

/* Each status has one color, which its badges and the timeline share. */
:root {
  --hold: light-dark(#c92a2a, #ff7b72);
  --recall: light-dark(#7b2fbf, #cfa3ff);
  --clear: light-dark(#22773f, #62cf87);
  --shipped: light-dark(#3d6494, #8fb4e3);
}

[data-status=on_hold] { --tone: var(--hold) }
[data-status=to_recall] { --tone: var(--recall) }
[data-status=clear] { --tone: var(--clear) }
[data-status=shipped] { --tone: var(--shipped) }
[data-status=scrapped] { --tone: var(--muted-foreground) }

.pallet-status {
  color: var(--tone);
  background: color-mix(in srgb, var(--tone) 13%, var(--background));
  border-color: transparent;
}

.pallet-status:is([data-status=on_hold], [data-status=to_recall]) {
  color: var(--background);
  background: var(--tone);
}

.pallet-label { font-weight: 600; font-variant-numeric: tabular-nums; color: inherit }

/* Choosing pallets */
.table-heading { min-height: 2.25rem }

/* The buttons stay in reach however far down the table someone has ticked. */
.selection.floating {
  position: fixed;
  z-index: 5;
  inset: auto 0 1.5rem;
  width: fit-content;
  margin-inline: auto;
  padding: .6rem .75rem .6rem 1.1rem;
  border: 1px solid var(--border);
  border-radius: calc(var(--radius) * 2);
  background: var(--card);
  box-shadow: 0 8px 28px #0003;
}

main:has(.selection.floating) { padding-bottom: 7rem }
@media (width < 48rem) { .selection.floating { bottom: 4.5rem } }

.chosen { margin: 0; max-height: 14rem; overflow-y: auto }

/* The board */
.totals { display: grid; grid-template-columns: repeat(4, 1fr); gap: .75rem }

.total {
  display: flex;
  align-items: baseline;
  gap: .1rem .6rem;
  flex-wrap: wrap;
  padding: .7rem 1rem;
  border-radius: var(--radius);
  color: var(--foreground);
  background: color-mix(in srgb, var(--tone) 10%, var(--background));
  text-decoration: none;
}

.total strong {
  font-size: 1.75rem;
  line-height: 1.1;
  color: var(--tone);
  font-variant-numeric: tabular-nums;
}

.total.zero { --tone: var(--muted-foreground) }
a.total:hover { background: color-mix(in srgb, var(--tone) 17%, var(--background)) }
.line > header { margin: 0 }
.line :is(h2, p), .window-controls :is(h2, p), form > .alert { margin: 0 }
.window-controls, .table-heading { padding-top: .75rem }
.reading-field { font-size: 1.5rem; height: 3rem }

@media (width < 60rem) {
  .total { flex-direction: column }
  .me .wide-only { display: none }
}

@media (width < 40rem) {
  .totals { grid-template-columns: 1fr 1fr }
  .line > header .end, .window-controls .end { margin-inline-start: 0 }
}

.incidents {
  margin-bottom: 0;
  padding: 0;
  list-style: none;
  border: 1px solid var(--border);
  border-radius: var(--radius);
  background: var(--card);
}

.incidents li {
  position: relative;
  display: flex;
  flex-wrap: wrap;
  align-items: center;
  gap: .4rem .75rem;
  margin: 0;
  padding: .6rem 1rem;
}

.incidents li + li { border-top: 1px solid var(--border) }
.incidents li:hover { background: color-mix(in srgb, var(--muted) 50%, transparent) }
.incidents svg { color: var(--hold) }
.incidents svg + div { flex: 1 1 14rem }
.incidents small { display: block }
.incidents a { color: inherit; font-weight: 600 }
.incidents a::after { content: ""; position: absolute; inset: 0 }

/* An incident, and a pallet */
.working {
  display: grid;
  grid-template-columns: repeat(auto-fit, minmax(13rem, 1fr));
  gap: .75rem;
  padding: 0;
  list-style: none;
}

.working li {
  --tone: var(--clear);
  margin: 0;
  padding: .7rem 1rem;
  border-top: 3px solid var(--tone);
  background: color-mix(in srgb, var(--tone) 7%, var(--card));
  overflow-wrap: anywhere;
}

.working li, .holds > div { max-height: 11rem; overflow-y: auto }
.working :is(.missing, .stops) { --tone: var(--muted-foreground) }
.working .failed { --tone: var(--hold) }
.working .outcome { --tone: var(--primary-text) }

.working .outcome small { display: block }

.working h2 {
  margin: 0 0 .2rem;
  font-size: .85rem;
  font-weight: 500;
  color: var(--muted-foreground);
}

.working p, .table-heading h2 { margin: 0 }

.holds p, .history p { margin: 0; overflow-wrap: anywhere }
