/* Lost years are also hatched, so the chart can be read without color. */
.subscribed { --fill: light-dark(#cfe0f1, #284866); --ink: light-dark(#17406a, #d3e5f7); --bar: #6b9bc9 }
.owned { --fill: light-dark(#f3e3b0, #5c4a17); --ink: light-dark(#5d4500, #f7e9bd); --bar: #cfa736 }
.not_held { --fill: var(--secondary); --ink: var(--muted-foreground); --bar: var(--border) }

.lost {
  --fill: repeating-linear-gradient(135deg, #b3261e 0 4px, #c8463d 4px 7px);
  --ink: white;
  --bar: #d6574e;
}

.legend { display: flex; flex-wrap: wrap; gap: .25rem 1rem; margin: 0; padding: 0; list-style: none }
.legend li { display: flex; align-items: center; gap: .375rem; margin: 0; font-size: .8125rem; color: var(--muted-foreground) }
.swatch { flex: none; width: .875rem; height: .875rem; border-radius: 3px; background: var(--fill) }

.strip { display: grid; grid-template-columns: minmax(0, 1fr) 1.75rem; gap: .375rem; align-items: end; width: 100% }
.years { position: relative; height: 2.375rem; isolation: isolate }
.stretch { position: absolute; inset-block: 0; display: grid; grid-template: minmax(0, 1fr) auto / minmax(0, 1fr); gap: 1px }
.bars { display: grid; grid-auto-flow: column; grid-auto-columns: minmax(0, 1fr); grid-template-rows: 100%; align-items: end }
.bars i { background: var(--bar) }

/* A year can be narrower than a pixel. So the gaps close as the room runs out, and what still
   doesn't fit is centered on its years. A lost band spreads over its neighbors. */
.bars i, .stretch .band { justify-self: center; width: calc(100% - clamp(0px, 100% - 3px, 1px)); min-width: 1px }
.stretch .band.lost { z-index: 1; min-width: 3px }

.band {
  height: 1.125rem;
  overflow: hidden;
  border-radius: 3px;
  background: var(--fill);
  color: var(--ink);
  font-size: .6875rem;
  font-weight: 500;
  line-height: 1.125rem;
  text-align: center;
  text-overflow: ellipsis;
  white-space: nowrap;
}

/* A band that's too narrow for its words has them only in its tooltip. */
.slim .band { color: transparent }

/* It's behind the bars, and its dashed edge is the end of the current year. */
.to-come { border-left: 1px dashed var(--foreground); background: light-dark(#e9e2f6, #3a3250) }
.swatch.to-come { border-radius: 0 }
.shade { position: absolute; inset: -.25rem 0 -.25rem auto }
.axis .shade { inset-block: 0 }

.stretches small { white-space: normal }
.bars, .band, .swatch, .shade { print-color-adjust: exact }

.axis { position: relative; height: 1.25rem }
.axis span { position: absolute; padding-left: 3px; border-left: 1px solid var(--input) }
.axis, .next:not(.band) { color: var(--muted-foreground); font-size: .75rem; font-weight: normal; line-height: 1.25rem }
