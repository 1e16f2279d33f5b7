.decades { display: grid; grid-template-columns: repeat(10, minmax(0, 1fr)); gap: .25rem }
.decades > div { grid-column-start: var(--column) }

dl.decades > div {
  padding: .375rem .5rem;
  border-radius: 4px;
  background: color-mix(in oklab, #6b9bc9 var(--heat), var(--muted));
}

dt, label { gap: .125rem; color: inherit; font-size: .75rem; font-weight: normal }
dd { margin: 0; font-weight: 600; font-variant-numeric: tabular-nums; text-align: end }
input { min-width: 0; font-size: var(--font-size); text-align: end }
.counts .decades { row-gap: .625rem }
.total { max-width: none; font-weight: 600; text-align: end }
.counts { max-width: none }
.spread { display: flex; flex-flow: row wrap; align-items: end; gap: .5rem; max-width: none }
.spread > p { width: 100%; max-width: none }
.spread > button { align-self: end }
.spread > :global(div) { width: 7rem }

@media (width < 48rem) {
  .decades { grid-template-columns: repeat(5, minmax(0, 1fr)) }
  .decades > div { grid-column-start: auto }
}
