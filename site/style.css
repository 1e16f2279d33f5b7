@import "stet/look";

@palette { color: #1f4e79; gray: warm }

:root { --font-heading: "Iowan Old Style", Charter, "Palatino Linotype", Georgia, serif }

.brand { font-family: var(--font-heading) }
.me { display: flex; align-items: center; gap: .5rem; color: inherit; text-decoration: none }
.prose { max-width: 46rem; white-space: pre-line; overflow-wrap: anywhere }
.tight { --gap: .375rem }
.pair { display: grid; grid-template-columns: 1fr 1fr; gap: 1rem; align-items: start }

main.roomy { max-width: 96rem }
.workbench { display: grid; grid-template-columns: 20rem minmax(0, 1fr); gap: 2rem; align-items: start }
.stale { opacity: .55; transition: opacity .2s .2s }

@media (width < 64rem) {
  .workbench { grid-template-columns: minmax(0, 1fr) }
}

.sign-in { width: 100%; max-width: 24rem; margin-inline: auto }
.signed-out { visibility: hidden }
.sign-in-again { width: 26rem; border: 0; background: none; box-shadow: none }
.sign-in-again[open] { display: grid; gap: 1rem }
.sign-in-again > .row { order: -1 }
.sign-in-again::backdrop { background: var(--background) }
fieldset[name=code] { display: contents }
