.company { display: flex; flex: 1; flex-direction: column; gap: 0.5rem; min-width: 0; padding: 0.625rem 0.875rem 0.75rem; border-top: 3px solid var(--tint); font-size: 0.875rem }
h3, p, dl, dd { margin: 0 }
h3 { display: flex; padding-inline-end: 1.5rem; font-size: 1rem }
h3 button { display: flex; flex: 0 1 auto; max-width: 100%; align-items: center; gap: 0.375rem; width: auto; min-width: 0; height: auto; font: inherit; text-align: start }
header, h3 span { overflow-wrap: anywhere; white-space: normal }
h3 button:hover span { text-decoration: underline }
header p, .note, dt, .royalty span { color: var(--muted-foreground); font-size: 0.8125rem; font-weight: 400 }
.note { line-height: 1.25 }
.caveat { margin-top: -0.25rem }
.warning-note { color: var(--loss); font-size: 0.8125rem; line-height: 1.25 }
select { width: 100% }

.percent, .royalty, .price, .per { display: flex; align-items: center; gap: 0.375rem }
.percent :global([type="range"]) { flex: 1; width: 0; min-width: 0 }
.percent :global(.number-field) { width: 4.25rem }
.royalty { flex-wrap: wrap; justify-content: end; row-gap: 0.25rem }
.royalty .percent { min-width: 0 }
.royalty span { flex: 1 }
.royalty .note { flex-basis: 100% }
.price { flex-wrap: wrap }
.price :global(select) { flex: none; width: auto }
.price :global(.number-field) { flex: 1; width: 0; align-self: stretch; font-weight: 600 }
.per { flex-wrap: wrap; justify-content: end; color: var(--muted-foreground) }
.per :global(.number-field) { width: 4.25rem; color: var(--foreground) }
.built-up { font-size: 1.125rem; font-weight: 600; line-height: 2rem }

dl { display: grid; grid-template-columns: minmax(0, 1fr); gap: 0; margin-top: auto }
dl > div { display: flex; flex-wrap: wrap; align-items: center; justify-content: space-between; gap: 0 0.25rem; min-height: 2rem }
dd { margin-inline-start: auto; font-variant-numeric: tabular-nums; white-space: nowrap }
.profit { margin-top: 0.125rem; border-top: 1px solid var(--border) }
.profit dd { font-weight: 600 }

/* A supplier has no stock, so its card is one low row. */
@media (width >= 46rem) {
  .supplier { display: grid; grid-template-columns: repeat(4, minmax(0, 14rem)); align-items: center; gap: 1.5rem; padding-block: 0.375rem; border-top: 0; border-inline-start: 3px solid var(--tint) }
  .supplier .caveat { grid-area: 2 / 3 / auto / -1; margin-top: -1.75rem }
  .supplier .warning-note { grid-column: 1 / -1; margin-top: -1.25rem }
  .supplier dl, .supplier .profit { margin: 0; border: 0 }
}

/* On paper the cards are narrower, and have no handle to keep clear of. */
@media print {
  .company:not(.supplier) { gap: 0.25rem }
  .company { padding-inline: 0.5rem; font-size: 0.8125rem; break-inside: avoid }
  dl > div { min-height: 1.625rem }
  dd { text-align: end; white-space: normal }
  h3 { padding: 0; font-size: 0.875rem }
}
