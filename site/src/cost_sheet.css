.cost-name, .quote { display: inline-flex; align-items: center; gap: 0.5rem }
.cost-name { font-weight: 500 }
.cost-name :global(svg) { color: var(--muted-foreground) }
.quote > :first-child { width: 2.25em }
