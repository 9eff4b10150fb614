.scroller { overflow-x: auto }
.track { min-width: calc((var(--columns) + 1) * 12.5rem) }

.cards { display: grid; grid-template-columns: calc(100% * var(--columns) / (var(--columns) + 1)) minmax(0, 1fr) }
.stops { display: grid; grid-template-columns: repeat(var(--columns), minmax(0, 1fr)); gap: 0 }
.stops > :global(li) { position: relative; display: flex; align-items: stretch; width: auto; padding: 0; border: 0; border-inline-end: 1px solid var(--border); border-radius: 0; box-shadow: none }
.stops > :global(li > div) { display: flex; flex: 1; min-width: 0; padding: 0 }
.stops > :global(li > button) { position: absolute; inset: 0.5rem 0.375rem auto auto }

footer { display: flex; flex-wrap: wrap; align-items: center; border-top: 1px solid var(--border) }
.suppliers { display: grid; flex: 1 1 44rem; grid-template-columns: minmax(0, 1fr); min-width: 0 }
.buttons { display: flex; margin-inline-start: auto; padding: 0.5rem }

/* On paper nothing scrolls, so the cards that don't fit in a row go on to the next. */
@media print {
  .scroller { overflow: visible }
  .track { min-width: 0 }
  .cards { grid-template-columns: repeat(auto-fit, minmax(12rem, 1fr)) }
  .stops { display: contents }
  .stops > :global(li) { break-inside: avoid }
  .buttons, .stops > :global(li > button) { display: none }
}

/* On a phone the cards go under one another, and only the chart scrolls. */
@media screen and (width < 46rem) {
  .track { min-width: 0 }
  .cards, .stops { grid-template-columns: minmax(0, 1fr) }
  .stops > :global(li) { border: 0 }
}
