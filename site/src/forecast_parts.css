.ticks {
  display: grid;
  grid-template-columns: repeat(auto-fill, minmax(17rem, 1fr));
  gap: .375rem;
  min-width: 0;
  margin: 0;
  padding: 0;
  border: 0;
}

legend { margin-bottom: .5rem; font-weight: 600 }

.ticks label {
  display: grid;
  grid-template-columns: auto minmax(0, 1fr) auto;
  gap: 0 .625rem;
  align-items: baseline;
  padding: .5rem .75rem;
  border: 1px solid var(--border);
  border-radius: var(--radius);
  background: var(--card);
  color: var(--foreground);
}

.ticks label:has(:enabled):hover { border-color: var(--input); cursor: pointer }
.ticks label.ticked { border-color: var(--destructive); background: var(--destructive-soft) }
.ticks input { align-self: start; margin-top: .2rem }
.ticks small { grid-column: 2 / -1; color: var(--muted-foreground) }
.name { font-weight: 500; overflow-wrap: anywhere }
.ticked .name { text-decoration: line-through }
.cost { font-variant-numeric: tabular-nums }

.tally { display: none }
.tally dt { font-size: var(--small) }
.tally dd { margin: 0; font: 600 1.375rem/1.2 var(--font-heading); overflow-wrap: anywhere }

/* The workbench has one column at these widths. */
@media screen and (width < 76rem) {
  .tally { display: grid; grid-template-columns: repeat(2, minmax(0, 1fr)); gap: .75rem; align-items: end; margin: 0 }
  .tally dd { font-size: min(1.375rem, 6vw) }

  .ticks input { scroll-margin-top: 9rem }
}

.headline { grid-template-columns: repeat(2, minmax(0, 1fr)) }
@media (width >= 48rem) { .headline { grid-template-columns: repeat(4, minmax(0, 1fr)) } }
progress { display: block; width: 100%; height: .375rem; margin-block: .25rem }
