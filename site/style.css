@import "stet/look";

@palette { color: #0f6b5c; gray: warm }

:root {
  --font-size: 15px;
  --font-heading: "Iowan Old Style", "Palatino Linotype", Palatino, Georgia, "Liberation Serif", serif;
  --radius: 0.5rem;
  --paper: light-dark(#f7f5f0, #151413);
  --loss: light-dark(#b42318, #ff8f85);
}

html, body { background: var(--paper) }

/* It fills the window, so that a file can be dropped anywhere. */
@media screen { .workspace { min-height: 100dvh } }

.top-bar, main { max-width: 88rem; margin-inline: auto; padding-inline: clamp(0.75rem, 2.5vw, 2rem) }
main { display: grid; grid-template-columns: minmax(0, 1fr); gap: 1rem; padding-bottom: 4rem }

.top-bar { display: flex; align-items: center; gap: 0.25rem; min-height: 3.25rem }
.wordmark { color: var(--primary-text); font: 600 1.0625rem var(--font-heading) }

.about { display: flex; flex: 1; align-items: baseline; gap: 1rem; min-width: 0 }
.tagline { flex: 1; overflow: hidden; color: var(--muted-foreground); font-size: 0.8125rem; text-overflow: ellipsis; white-space: nowrap }

.masthead { display: flex; flex-wrap: wrap; align-items: end; justify-content: space-between; gap: 0.75rem 2rem }
.masthead h1 { flex: 1 1 14rem; min-width: 0; margin: 0; font-size: 1.875rem }
.masthead input { width: 100%; height: auto; margin-inline-start: -0.375rem; padding: 0 0.375rem; border-color: transparent; background: none; box-shadow: none; font: inherit; text-overflow: ellipsis }
.masthead input:hover { border-color: var(--border) }

/* Where there's room, the totals stay in sight while the costs below are changed. */
@media screen and (width >= 64rem) and (height >= 40rem) {
  html { scroll-padding-top: 5.5rem }
  .masthead { position: sticky; top: 0; z-index: 5; margin-block: -0.5rem; padding-block: 0.5rem; background: var(--paper) }
}

.loss { color: var(--loss) }
.pencil { flex: none; width: 0.8125rem; color: var(--muted-foreground) }

.panel { overflow: clip; border: 1px solid var(--border); border-radius: 0.75rem; background: var(--card) }

/* A tint is a plain color. Its fill may be a pattern, and `--on-tint` can be read on either. */
[data-tint] { --fill: var(--tint); --on-tint: light-dark(#fff, #111); print-color-adjust: exact }
[data-tint="blue"] { --tint: light-dark(#2f6fd0, #6ea8ff) }
[data-tint="violet"] { --tint: light-dark(#8250c8, #b896f5) }
[data-tint="amber"] { --tint: #eba52c; --on-tint: #221703 }
[data-tint="rose"] { --tint: light-dark(#cc3f6c, #f785a9) }
[data-tint="cyan"] { --tint: #35b5cf; --on-tint: #04222a }
[data-tint="olive"] { --tint: light-dark(#667d1a, #b0c95a) }
[data-tint="rust"] { --tint: light-dark(#b5532a, #f0916a) }
[data-tint="plum"] { --tint: light-dark(#7a2f6b, #dc8fcd) }
[data-tint="group"] { --tint: light-dark(#0f7b68, #4fc7ae) }
[data-tint="outside"] { --tint: light-dark(#66707c, #77818e); --on-tint: light-dark(#fff, #000) }
[data-tint="passed"] {
  --tint: light-dark(#b9c0c8, #4d555f);
  --on-tint: var(--foreground);
  --fill: repeating-linear-gradient(135deg, var(--tint) 0 4px, color-mix(in srgb, var(--tint) 55%, var(--card)) 0 8px);
}
[data-tint="loss"] {
  --tint: var(--loss);
  --fill: repeating-linear-gradient(45deg, var(--loss) 0 2px, var(--card) 0 5px);
}

.swatch { display: inline-block; flex: none; width: 0.75em; height: 0.75em; border-radius: 0.2em; background: var(--fill) }
.company-name { display: inline-flex; align-items: center; gap: 0.4em }

.number-field { width: 6.5rem; min-width: calc(var(--characters) * 1ch + 1.125rem); height: auto; min-height: 1.75rem; padding: 0 0.5rem; font-size: inherit; font-variant-numeric: tabular-nums; text-align: end }

.roomy { width: min(34rem, 100%); max-width: calc(100vw - 1.5rem) }
dialog .fields { display: flex; flex-wrap: wrap; align-items: end; gap: 0.75rem }
dialog .fields > label { flex: 1 1 8rem; min-width: 0 }
dialog .fields > .longer { flex-grow: 3 }
dialog footer .apart { margin-inline-end: auto; color: var(--loss) }

.details { min-height: 24rem; padding: 0.5rem 1rem 1rem }
.details [role="tablist"] { flex-wrap: wrap; row-gap: 0 }
.panel-head { display: flex; flex-wrap: wrap; align-items: center; justify-content: space-between; gap: 0.5rem 2rem; margin-block: 1rem }
.panel-head p { flex: 1 1 20rem; max-width: 52rem; margin: 0; color: var(--muted-foreground); font-size: 0.875rem }

/* A cell's text that opens its row's form. */
.opener { display: inline-flex; align-items: center; gap: 0.5rem; width: auto; font-weight: 500; vertical-align: middle }
.opener:hover span { text-decoration: underline }
.opener svg { margin: 0; color: var(--muted-foreground) }

.figures tr { --row-background: var(--card) }
.figures th { background: var(--card) }
.figures :is(th, td) { font-size: 0.875rem }
@media (width >= 46rem) {
  .figures :is(th, td) { padding-inline: 0.4rem }
}
.figures { font-variant-numeric: tabular-nums }
.figures .totals { border-top: 1px solid var(--foreground) }
.figures .totals td { font-weight: 600 }
.figures tr:has(+ .totals) td { border-bottom-color: var(--foreground) }
.figures .strip { width: clamp(9rem, 26vw, 24rem); max-width: 100% }

.strip { position: relative; height: 1.25rem }
.piece { position: absolute; inset-block: 0; background: var(--fill); transition: left 0.2s, width 0.2s }
.piece[data-tint="loss"] { top: 50% }
.in-lines { white-space: pre-line }
.subhead { margin: 1.75rem 0 0.25rem; font-size: 1rem }
.verdict { margin: 0 0 0.75rem; font: 1.25rem / 1.35 var(--font-heading) }

@page { size: landscape; margin: 12mm }

@media print {
  :root { --paper: #fff; --font-size: 13px }
  main { display: block; padding: 0 }
  .masthead { margin-bottom: 0.75rem }
  .top-bar, .panel-head button, [type="range"], .pencil { display: none }
  .details { overflow: visible; min-height: 0; padding: 0; border: 0 }
  .part-title { break-before: page }
  .subhead { break-after: avoid }
  .figures { margin-inline: 0; padding-inline: 0 }
  .figures + .figures { margin-top: 1rem }
  :is(.subhead, .figures) + .figures, .figures tr { break-inside: avoid }
  .figures th * { white-space: normal }

  /* A name wraps, even inside a word if it must, so that no figure is pushed off the paper. */
  .company-name, .opener, .figures .wrap { overflow-wrap: anywhere }
  .figures :is(td:has(.company-name, .opener), .wrap) { min-width: 8em }
  .names-in-headings th { min-width: 8em; overflow-wrap: anywhere }

  /* The more columns a table has, the smaller its type. totals_table.stet gives these classes. */
  .crowded :is(th, td) { padding-inline: 0.25rem; font-size: 0.75rem }
  .very-crowded :is(th, td) { font-size: 0.66rem }

  .number-field { border-color: transparent }
  input { caret-color: transparent }
  [role="switch"] { print-color-adjust: exact }
}
