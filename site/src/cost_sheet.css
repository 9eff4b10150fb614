.cost-name, .quote { display: inline-flex; align-items: center; gap: 0.5rem }
.cost-name { width: auto; font-weight: 500; vertical-align: middle }
.cost-name:hover span { text-decoration: underline }
.cost-name :global(svg) { margin: 0; color: var(--muted-foreground) }
.quote { min-width: 9.25rem; flex-wrap: wrap; row-gap: 0 }
.quote > :first-child { min-width: 2.5em; white-space: nowrap }
