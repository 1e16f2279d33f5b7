@import "stet/look";

@palette { color: #1f4e79; gray: warm }

:root { --font-heading: "Iowan Old Style", Charter, "Palatino Linotype", Georgia, serif }

.brand { font-family: var(--font-heading) }
.me { display: flex; align-items: center; gap: .5rem; color: inherit; text-decoration: none }
.prose { max-width: 46rem; white-space: pre-line; overflow-wrap: anywhere }
.tight { --gap: .375rem }
.tight input { width: 100% }
main > .stats { margin-bottom: 1rem }
.providers { max-width: 46rem }
main .alert { max-width: none }
main > .alert { margin-bottom: 1rem }
.line-buttons { display: flex; gap: .25rem; justify-content: end }
.line-buttons > button { margin: 0 }
td dialog { text-align: start; white-space: normal }
dialog form > p { margin: 0 }
.empty > .row { margin-top: 1rem }
.pair { display: grid; grid-template-columns: 1fr 1fr; gap: 1rem; align-items: start }

/* The chart needs more width than the look gives a page, and the header lines up with it. */
main.flow:not(.narrow) { max-width: 90rem }
@media (width >= 64rem) { .shell > header { padding-inline: max(2.5rem, 50% - 42.5rem) } }

.workbench { display: grid; grid-template-columns: 20rem minmax(0, 1fr); gap: 2rem; align-items: start }
.over-ticks { margin-bottom: .75rem }
.year-picker { display: flex; align-items: center; gap: .5rem }
.year-picker select { width: auto }
.stale > .stack, .stale .tally > div, .behind > :not(header) { opacity: .55; transition: opacity .2s .2s }

.chart .years-cell { width: 100%; min-width: 18rem; padding-block: .375rem }
.chart .journal-cell { min-width: 12rem; white-space: normal }
.chart .journal-cell button { color: inherit; font-weight: 500; text-decoration-color: var(--border); text-align: start; white-space: normal }
.chart .journal-cell small { display: block; color: var(--muted-foreground) }

/* Where the rows are cards, a strip has a line to itself, so that it's as wide as the axis above. */
.chart td.years-cell { flex-basis: 100% }
.chart td.years-cell::before { display: none }
.lettered { display: grid; grid-template-columns: 1.25rem minmax(0, 1fr); gap: .25rem 0; align-items: end }
.phone-axis { position: sticky; top: 0; z-index: 2; background: var(--background) }

.rivals .alert { margin: 0 }

/* The two cards share their rows, so their figures are level however long either's words are. */
@media (width >= 48rem) {
  .rivals { display: grid; grid-template-columns: repeat(2, minmax(0, 1fr)) }
  .rivals > .card { display: grid; grid-row: span 2; grid-template: subgrid / minmax(0, 1fr) }
  .rivals:has(.alert) > .card { grid-row: span 3 }
}

@media (width >= 64rem) {
  .rivals .stats { grid-template-columns: repeat(4, auto); column-gap: 1rem; white-space: nowrap; overflow-x: auto }
  .rivals .stats dd { font-size: min(1.875rem, 1.8vw); line-height: 1.3 }
}

.proposal-cell { display: flex; gap: .625rem; align-items: start; min-width: 14rem }
.proposal-cell a { margin-inline-end: .5rem; font-weight: 500; overflow-wrap: anywhere }
.proposal-cell small { display: block; color: var(--muted-foreground); overflow-wrap: anywhere }
td.author-cell { min-width: 11rem; max-width: 18rem; white-space: normal }
.author-cell bdi { display: block; width: fit-content }
td .badge + .badge { margin-inline-start: .25rem }

/* A long list of contracts or a long address makes a tall row, and its figures stay at the top. */
@media (width >= 48rem) { table:has(.proposal-cell) td { padding-block: .5rem; vertical-align: top } }

/* At these widths the comparison's columns only fit beside an address if their words wrap. */
@media (width < 80rem) {
  table:has(.proposal-cell) :is(th, th button, td:last-child, td:last-child .badge) { white-space: normal }
}

@media screen and (width >= 76rem) {
  .picker { position: sticky; top: 4.5rem; max-height: calc(100dvh - 5.5rem); overflow-y: auto }
}

@media (width < 76rem) {
  .workbench { grid-template-columns: minmax(0, 1fr) }
}

/* The year and the tally stay under the page's header, which is 3.25rem high. */
@media screen and (width < 76rem) {
  .over-ticks {
    position: sticky;
    top: 3.25rem;
    z-index: 2;
    display: grid;
    grid-template-columns: auto minmax(0, 1fr);
    gap: .75rem;
    align-items: end;
    padding-block: .5rem;
    border-bottom: 1px solid var(--border);
    background: var(--background);
  }

  .over-ticks .year-picker { display: grid; gap: 0; font-size: var(--small) }
  .picker > .ticks { max-height: 60dvh; overflow-y: auto }
}

.sign-in { width: 100%; max-width: 24rem; margin-inline: auto }
.signed-out { visibility: hidden }
.sign-in-again { width: 26rem; border: 0; background: none; box-shadow: none }
.sign-in-again[open] { display: grid; gap: 1rem }
.sign-in-again > .row { order: -1 }
.sign-in-again::backdrop { background: var(--background) }
fieldset[name=code] { display: contents }
