.profit-bars { display: grid; grid-template-columns: fit-content(14rem) minmax(0, 1fr) auto auto; gap: 0.5rem 1rem; margin: 0; padding: 0; list-style: none }
li { display: grid; grid-column: 1 / -1; grid-template-columns: subgrid; align-items: center; margin: 0 }
b, small { font-variant-numeric: tabular-nums; text-align: end }
small { color: var(--muted-foreground) }
.strip { height: 1.625rem }
.unearned { opacity: 0.35 }
.zero { position: absolute; inset-block: -0.25rem; border-left: 1px solid var(--muted-foreground) }

@media (width < 46rem) {
  .profit-bars { grid-template-columns: minmax(0, 1fr) auto auto }
  .strip { grid-area: 2 / 1 / auto / -1; height: 1rem; margin-top: 0.25rem }
}
