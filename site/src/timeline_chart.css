.timeline {
  --checks-height: 5.5rem;
  --ribbon-height: 2rem;
  --row-height: 2.1rem;
  --risk: color-mix(in srgb, var(--hold) 15%, transparent);
  display: grid;
  grid-template-columns: 6rem minmax(0, 1fr);
  font-size: .75rem;
  font-variant-numeric: tabular-nums;
}

.lane-names { display: grid; align-content: start; font-weight: 600 }

.lane-names > :first-child {
  height: calc(var(--checks-height) + var(--ribbon-height));
  padding-top: 2.1rem;
}

.lane-names > :last-child { padding-top: .8rem }

.lane-names small {
  display: block;
  font-size: inherit;
  font-weight: 400;
  color: var(--muted-foreground);
}

.plot { position: relative; isolation: isolate; overflow: hidden; padding-bottom: 1.5rem }

.tick {
  position: absolute;
  top: 0;
  bottom: 1.3rem;
  border-left: 1px solid color-mix(in srgb, var(--border) 70%, transparent);
}

.tick span {
  position: absolute;
  top: 100%;
  translate: -50% .1rem;
  white-space: nowrap;
  color: var(--muted-foreground);
}

.tick.new-day span { color: var(--foreground); font-weight: 600 }

.future {
  position: absolute;
  inset: 0 0 1.5rem;
  border-left: 2px solid var(--primary-text);
  background: color-mix(in srgb, var(--muted) 60%, transparent);
}

.future span { padding: 0 .35rem; font-weight: 600; color: var(--primary-text) }

.stop {
  position: absolute;
  inset-block: 0 1.5rem;
  min-width: 2px;
  border-inline: 1px dashed var(--muted-foreground);
  background: color-mix(in srgb, var(--muted-foreground) 20%, transparent);
}

/* The stops are behind the lanes, and can still be pointed at. */
.checks-lane, .ribbons, .packing-lane { pointer-events: none }
.dot, .shade, .block { pointer-events: auto }

.checks-lane { position: relative; height: var(--checks-height) }

.checks-lane svg {
  position: absolute;
  inset: 0;
  width: 100%;
  height: 100%;
  max-width: none;
  pointer-events: none;
}

.within-limits {
  position: absolute;
  inset-inline: 0;
  background: color-mix(in srgb, var(--clear) 9%, transparent);
  border-block: 1px dashed color-mix(in srgb, var(--clear) 45%, transparent);
}

polyline {
  fill: none;
  stroke: var(--muted-foreground);
  stroke-width: 1.25;
  vector-effect: non-scaling-stroke;
}

.dot {
  position: absolute;
  width: .6rem;
  height: .6rem;
  translate: -50% -50%;
  border-radius: 50%;
  background: var(--clear);
  box-shadow: 0 0 0 2px var(--card);
}

.dot::after { content: ""; position: absolute; inset: -.45rem }

.dot.in-stop { background: var(--card); border: 2px solid var(--muted-foreground) }

.dot.failed {
  width: .8rem;
  height: .8rem;
  border-radius: 2px;
  rotate: 45deg;
  background: var(--hold);
}

.ribbons { position: relative; display: block; width: 100%; height: var(--ribbon-height) }
polygon { fill: var(--risk) }
.shade { position: absolute; inset-block: 0; background: var(--risk) }

.packing-lane {
  position: relative;
  height: calc(var(--rows) * var(--row-height) + 1rem);
  border-bottom: 1px solid var(--border);
}

.block {
  position: absolute;
  top: calc(.55rem + var(--row) * var(--row-height));
  height: calc(var(--row-height) - .2rem);
  min-width: 3px;
  container-type: inline-size;
  display: grid;
  place-items: center;
  overflow: hidden;
  border-radius: 4px;
  box-shadow: 0 0 0 1px var(--card), inset 0 0 0 1px color-mix(in srgb, var(--tone) 55%, transparent);
  background: color-mix(in srgb, var(--tone) 18%, var(--card));
  color: var(--foreground);
  font-weight: 600;
  white-space: nowrap;
  text-decoration: none;
}

/* The statuses differ by more than their color. */
.block:is([data-status=on_hold], [data-status=to_recall]) {
  background: var(--tone);
  color: var(--background);
}

.block.outside {
  background: var(--card);
  color: var(--tone);
  box-shadow: 0 0 0 1px var(--card), inset 0 0 0 2px var(--tone);
}

.block[data-status=to_recall] { border-radius: 1rem }
.block[data-status=shipped] { box-shadow: 0 0 0 1px var(--card); font-weight: 400 }

.block[data-status=scrapped] {
  background: repeating-linear-gradient(135deg, var(--card) 0 3px, var(--border) 3px 6px);
  text-decoration: line-through;
}

.block[aria-current] { z-index: 1; outline: 2px solid var(--foreground); outline-offset: 1px }
a.block:hover { filter: brightness(.94) }
@container (width < 1.9rem) { .block span { display: none } }

@media (width < 48rem) {
  .timeline { grid-template-columns: minmax(0, 1fr) }
  .lane-names, .tick.minor span { display: none }
}

.legend {
  --risk: color-mix(in srgb, var(--hold) 15%, transparent);
  display: flex;
  flex-wrap: wrap;
  gap: .25rem 1rem;
  margin: 0;
  padding: 0;
  list-style: none;
  font-size: .8rem;
  color: var(--muted-foreground);
}

.legend li { display: flex; align-items: center; gap: .35rem; margin: 0 }
.legend i { position: static; width: 1.2rem; height: .8rem }
