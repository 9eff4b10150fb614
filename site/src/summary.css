.summary { display: flex; flex-wrap: wrap; align-items: end; gap: 0.5rem 0; margin: 0 }
.summary > div { position: relative }
dt { color: var(--muted-foreground); font-size: 0.8125rem; font-weight: 400 }
dd { margin: 0; font-size: 1.5rem; font-weight: 600; font-variant-numeric: tabular-nums; line-height: 1.3 }
dd small { color: var(--muted-foreground); font-size: 0.75rem; font-weight: 500 }

.less, .equals { padding-inline-start: 2.75rem }
.less::before, .equals::before {
  position: absolute;
  inset: auto auto 0 0.9rem;
  color: var(--muted-foreground);
  font-size: 1.5rem;
  line-height: 1.3;
}
.less::before { content: "−" }
.equals::before { content: "=" }
.equals dd:not(.loss) { color: var(--primary-text) }

@media (width < 46rem) {
  .summary { display: grid; width: 100%; gap: 0.25rem }
  .summary > div { display: flex; align-items: baseline; justify-content: space-between; gap: 0.5rem; padding-inline-start: 1.25rem }
  .less::before, .equals::before { inset: 0 auto auto 0; font-size: 1.125rem }
  .equals { border-top: 1px solid var(--border) }
  dd { font-size: 1.125rem; white-space: nowrap }
}
