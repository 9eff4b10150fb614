.invoices { display: grid; grid-template-columns: repeat(auto-fill, minmax(min(30rem, 100%), 1fr)); gap: 1rem }
.invoice { display: flex; flex-direction: column; gap: 0.5rem; min-width: 0; padding: 0.875rem 1rem; border: 1px solid var(--border); border-top: 3px solid var(--tint); border-radius: 0.25rem; font-size: 0.875rem; break-inside: avoid }
.wide { grid-column: 1 / -1 }
h3, h4, p, dl, dd { margin: 0 }

.invoice > header { display: flex; flex-wrap: wrap; align-items: baseline; justify-content: space-between; gap: 0 1rem }
h3 { display: flex; flex-wrap: wrap; gap: 0 0.5rem; font-size: 1rem }
h3 .muted { font-weight: 400 }
header p, .basis, dt, h4 { color: var(--muted-foreground); font-size: 0.8125rem; font-weight: 400 }
.basis.loss { color: var(--loss) }

footer { display: grid; gap: 0.375rem; margin-top: auto; padding-top: 0.25rem }
h4 b { color: var(--foreground) }
dl { display: flex; flex-wrap: wrap; justify-content: space-between; gap: 0.25rem 1rem }
dt { display: flex; align-items: center; gap: 0.4em }
dd { font-variant-numeric: tabular-nums }
dl > :last-child dd { font-weight: 600 }
.badge { margin-inline: 0.25rem 0; font-size: 0.75rem }
