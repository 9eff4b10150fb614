.quote { display: inline-flex; flex-wrap: wrap; align-items: center; gap: 0 0.5rem; min-width: 9.25rem }
.quote > :first-child { min-width: 2.5em; white-space: nowrap }
