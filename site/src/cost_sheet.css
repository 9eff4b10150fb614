.cost-name, .quote { display: inline-flex; align-items: center; gap: 0.5rem }
.cost-name { width: auto; font-weight: 500; vertical-align: middle }
.cost-name:hover span { text-decoration: underline }
.cost-name :global(svg:last-child) { width: 0.8125rem }
.cost-name :global(svg) { color: var(--muted-foreground) }
.quote > :first-child { width: 2.25em }
