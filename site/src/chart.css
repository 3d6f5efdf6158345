.chart { --labels: 9.5rem; padding: 1.25rem var(--labels) 2.25rem 2.9rem }
.plot { position: relative; height: 19rem; font-size: 0.75rem }

.level { position: absolute; inset-inline: 0; border-top: 1px solid var(--border) }
.level > span { position: absolute; right: calc(100% + 0.7rem); translate: 0 -55%; color: var(--muted-foreground) }
.level.truth { border-top: 2px dashed var(--success-mark) }
.level > strong { position: absolute; left: 0.5rem; bottom: 0.2rem; color: var(--success) }

.tick { position: absolute; inset-block: 0; border-left: 1px dotted var(--border) }
.tick > span { position: absolute; top: calc(100% + 0.75rem); translate: -50% 0; white-space: nowrap; color: var(--muted-foreground) }

.series-1 { --line: var(--chart-1) }
.series-2 { --line: var(--chart-2) }
.series-3 { --line: var(--chart-3) }
.series-4 { --line: var(--chart-4) }
.series-5 { --line: var(--chart-5) }
.series-6 { --line: var(--chart-6) }
.series-7 { --line: var(--chart-7) }
.series-8 { --line: var(--chart-8) }
.series > * { position: absolute; transition: opacity 0.15s }
.faded > * { opacity: 0.15 }
.faded > .line-label { opacity: 0.5 }

svg { inset: 0; width: 100%; height: 100%; overflow: visible; pointer-events: none }
polyline { fill: none; stroke: var(--line); stroke-width: 2; stroke-linejoin: round; vector-effect: non-scaling-stroke }
.mine polyline { stroke-width: 3.5 }
.dashed polyline { stroke-dasharray: 6 4 }

.start, .dot { z-index: 1; translate: -50% 50%; border-radius: 1rem }
.start { width: 0.6rem; height: 0.6rem; background: var(--line) }
.dot {
  display: grid; place-items: center; min-width: 1.3rem; height: 1.3rem;
  border: 2px solid var(--line); background: var(--background); color: var(--foreground);
  font-size: 0.68rem; font-weight: 650; line-height: 1; text-decoration: none;
}
/* The first half of a short move stands aside, or the second would cover it. */
.dot.beside { translate: -150% 50% }
.dot:hover, .dot:focus-visible { z-index: 2; scale: 1.25 }

.line-label {
  left: calc(100% + 0.8rem); translate: 0 50%; display: block; width: auto; max-width: calc(var(--labels) - 0.8rem);
  padding: 0 0.4rem; border-left: 3px solid var(--line); border-radius: 0;
  overflow: hidden; text-overflow: ellipsis; white-space: nowrap; font-size: 0.8rem; line-height: 1.4;
}

/* Hindsight is dotted, hollow and square, on a shaded ground, so that it needs no color to tell. */
.marked { --labels: 11rem; padding-top: 2.9rem }
.known-mark { position: absolute; inset: -1.4rem 0 0; border-left: 2px solid var(--foreground); background: color-mix(in srgb, var(--foreground) 6%, transparent) }
.marked .level > strong { z-index: 1; background: var(--background) }
.known-label { position: absolute; bottom: calc(100% + 1.5rem); width: max-content; max-width: 100% }
polyline.hindsight { stroke-dasharray: 0.1 6; stroke-linecap: round }
.start.hindsight { border: 2px solid var(--line); border-radius: 0; background: var(--background) }
.dot.hindsight { border-style: dashed; border-radius: 2px; color: var(--muted-foreground); font-style: italic }
.line-label.hindsight { border-left-style: dotted }
.line-label.hindsight > :is(b, small) { color: var(--muted-foreground); font-style: italic; font-weight: 400 }

@media (width < 40rem) {
  .chart { --labels: 5.6rem; padding-left: 2.6rem }
  .marked { padding-top: 3.9rem }
  .line-label > :is(b, small) { display: none }

  /* There's only room for the days, or else for every other time. */
  .plot:has(.midnight) .tick:not(.midnight) > span,
  .plot:not(:has(.midnight)) .tick:nth-child(odd) > span { display: none }
}
