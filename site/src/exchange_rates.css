.rates { display: flex; flex-wrap: wrap; align-items: start; gap: 1.5rem 4rem }
.rates > .stack { flex: 0 1 18rem }
.rates > :global(.figures) { flex: 0 1 36rem; min-width: 0 }
.rate { display: inline-flex; align-items: center; gap: 0.5rem }
.rate :global(.number-field) { width: 8rem }
.rate .badge { margin: 0 }
.placeholder-notice { margin: 0 }
