.chart { position: relative; margin: 0; padding: 3.5rem 0 0 }
header { display: flex; flex-wrap: wrap; align-items: baseline; justify-content: space-between; gap: 0.25rem 2rem; padding: 0.875rem 1rem 0 }
h2 { margin: 0; font-size: 1.125rem }
h2 small { color: var(--muted-foreground); font: 500 0.75rem var(--font-sans) }

.legend { display: flex; flex-wrap: wrap; gap: 0.125rem 1rem; margin: 0; padding: 0; list-style: none; color: var(--muted-foreground); font-size: 0.8125rem }
.legend li { display: flex; align-items: center; gap: 0.4em; margin: 0 }

.plot { position: relative; display: flex; height: 15.5rem }
svg { position: absolute; inset: 0; width: 100%; height: 100%; max-width: none }
path { fill: var(--tint); opacity: 0.3; transition: d 0.2s }

.column { position: relative; flex: 1; min-width: 0; outline-offset: -2px }
.band {
  position: absolute;
  inset-inline: 27%;
  display: grid;
  place-content: center;
  background: var(--fill);
  box-shadow: inset 0 1px 0 color-mix(in srgb, var(--card) 70%, transparent);
  color: var(--on-tint);
  font-size: 0.75rem;
  font-variant-numeric: tabular-nums;
  line-height: 1;
  transition: bottom 0.2s, height 0.2s;
}
.band:hover { filter: brightness(1.08) }
.band[data-tint="loss"] { inset-inline: 63% 22%; border-bottom: 2px solid var(--loss); box-shadow: none }
.band[data-tint="loss"] span { position: absolute; inset: auto auto 0 100%; padding-inline-start: 0.25rem; color: var(--loss); font-weight: 600 }
.band[data-tint="loss"] span::before { content: "−" }

.total { position: absolute; inset-inline: 0.125rem; display: grid; margin: 0 0 0.25rem; text-align: center; line-height: 1.25; transition: bottom 0.2s }
.total small { overflow: hidden; color: var(--muted-foreground); font-size: 0.75rem; text-overflow: ellipsis; white-space: nowrap }
.total b { font-size: 1.0625rem; font-variant-numeric: tabular-nums }

.nothing { position: absolute; inset: 22% 1rem auto; display: grid; justify-items: center; gap: 0.75rem; color: var(--muted-foreground); text-align: center }

@media screen and (width < 46rem) {
  .chart { overflow-x: auto; padding-top: 4.25rem }
  .plot { min-width: calc((var(--columns) + 1) * 4rem); height: 12rem }
  .total small { font-size: 0.6875rem; white-space: normal }
  .total b { font-size: 0.8125rem }
  .band span { display: none }
}

/* On paper each figure shrinks to fit its column. No digit is wider than 0.7em. */
@media print {
  .plot { height: 12.5rem }
  .column { container-type: inline-size }
  .total b, .band span { --fitting: calc((100cqi - 0.5rem) / var(--characters) / 0.7) }
  .total b { font-size: min(1.0625rem, var(--fitting)) }
  .band span { z-index: 1; padding-inline: 1px; background: var(--fill); font-size: min(1em, var(--fitting)) }

  /* Beside its band, a loss would run into the next column, so it goes above the bar. */
  .band[data-tint="loss"] span { inset: auto auto 100% -13cqi; padding: 0 0 2px; background: none; translate: -50%; white-space: nowrap }
  .column:has([data-tint="loss"]) .total { margin-bottom: 1.0625rem }
}

/* What's typed is entered just before printing, which doesn't wait for the bars to move. */
@media print, (prefers-reduced-motion) {
  path, .band, .total { transition: none }
}
