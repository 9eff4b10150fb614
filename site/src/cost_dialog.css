.roomy { width: min(34rem, 100%); max-width: calc(100vw - 1.5rem) }
.fields { display: flex; flex-wrap: wrap; align-items: end; gap: 0.75rem }
.fields > label { flex: 1 1 8rem; min-width: 0 }
.fields > .longer { flex-grow: 3 }
