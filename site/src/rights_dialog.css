/* Only the rows scroll, so the buttons and a refusal stay in view however long the list is. */
.add-year { width: 46rem }
.add-year[open] { display: flex; flex-direction: column; gap: 1rem }
.add-year > * { flex: none; margin: 0 }
h2:focus { outline: none }

/* The padding is for the table, which reaches a little past its own edges. */
.add-year > .offers {
  display: grid;
  flex: 0 1 auto;
  grid: auto-flow max-content / minmax(0, 1fr);
  gap: .75rem;
  min-height: 6rem;
  margin: -.25rem -.75rem;
  padding: .25rem .75rem;
  overflow-y: auto;
}

label { display: flex; gap: .625rem; align-items: start; color: inherit; overflow-wrap: anywhere }
label > input { flex: none; margin-top: .1rem }

.add-year > .alert { max-height: 30dvh; overflow-y: auto; overflow-wrap: anywhere }
.alert :is(p, ul) { margin: 0 }

footer { display: flex; flex-wrap: wrap; gap: .5rem; align-items: center; justify-content: end }
footer > span { margin-inline-end: auto }
